const restart_api: Action = :restart(Restart { process: "api" })

fn host_with(take faults: List<Fault>) -> Host { Host { behavior: Behavior { faults } } }

test "each action changes its own part of the host" {
  var host = Host {}
  actions: List<Action> = [
    :drain,
    restart_api,
    restart_api,
    :set(SetSetting { setting: "mode", value: "safe" }),
    :check_health,
  ]
  for action in actions { expect host.perform(action) == :succeeded }
  restarts: Map<Text, Int> = Map.of_pairs([("api", 2)])
  expect host.state
    == State { is_drained: true, settings: Map.of_pairs([("mode", "safe")]), restarts }

  expect host.perform(:undrain) == :succeeded
  expect host.perform(:unset(UnsetSetting { setting: "mode" })) == :succeeded
  expect host.state == State { restarts }
}

test "a fault fails that many actions of its type, and no others" {
  var host = host_with([Fault { action: :restart, times: 2 }])
  expect host.perform(:drain) == :succeeded
  for _ in 0..2 { expect host.perform(restart_api) == :failed }
  expect host.perform(restart_api) == :succeeded
  expect host.state.restarts.get("api") == 1
}

test "a fault with no count never wears off" {
  var host = host_with([Fault { action: :drain, times: 0 }, Fault { action: :drain }])
  for _ in 0..10 { expect host.perform(:drain) == :failed }
  expect not host.state.is_drained
}

test "faults and the record know an action by the type that it's written with" (action: Action) {
  expect json.parse(json.encode(action)).at("type").text() == type_of(action).name
}
