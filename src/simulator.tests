const restart_api: Action = :restart(Restart { process: "api" })

test "a fault fails that many actions of its type, and no others" {
  var behavior = Behavior { faults: [Fault { action: :restart, times: 2 }] }
  expect behavior.decide(:drain) == :succeeded
  for _ in 0..2 { expect behavior.decide(restart_api) == :failed }
  expect behavior.decide(restart_api) == :succeeded
}

test "a fault with no count never wears off" {
  var behavior = Behavior { faults: [Fault { action: :drain, times: 0 }, Fault { action: :drain }] }
  for _ in 0..10 { expect behavior.decide(:drain) == :failed }
}

test "faults and the record know an action by the type that it's written with" (action: Action) {
  expect json.parse(json.encode(action)).at("type").text() == type_of(action).name
}
