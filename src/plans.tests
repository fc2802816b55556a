import ./scenes/helpers/samples { step }

test "a step may be written before those that it needs" {
  plan = Plan([step("c", ["b", "a"]), step("b", ["a"]), step("a")])
  expect plan.steps.map(each => each.name).join(" ") == "a b c"
  expect plan.prerequisites[2] == [1, 0]
}

expect Plan([step("a"), step("a")]) fails :repeated_name("a")
expect Plan([step("a", ["b"])]) fails :unknown_step("b")
expect Plan([step("a", ["a"])]) fails :cycle(["a"])

test "a cycle is named without the steps that lead to it or from it" {
  steps = [step("in", ["a"]), step("a", ["out", "b"]), step("b", ["a"]), step("out")]
  expect Plan(steps) fails :cycle(["a", "b"])
}

test "every step with a timeout but no gate is named, unless there's a cycle to name" {
  (a, b) =
    (Step { ..step("a"), gate_timeout_ms: 1 }, Step { ..step("b", ["a"]), gate_timeout_ms: 1 })
  gated = Step { ..step("c"), is_gated: true, gate_timeout_ms: 1 }
  expect Plan([b, gated, a]) fails :timeout_without_gate(["b", "a"])
  expect Plan([a, step("d", ["d"])]) fails :cycle(["d"])
}

// Strikes out the steps whose prerequisites have all been struck out, and sees if any are left.
fn has_cycle(steps: [Step]) -> Bool {
  var done = List<Name>()
  for _ in steps {
    for each in steps {
      if each.needs.all(name => done.has(name)) { done.push_unique(each.name) }
    }
  }

  done.size < steps.size
}

test "of all runbooks of four steps, just those with a cycle are rejected, and it's a real one" {
  names: List<Name> = ["a", "b", "c", "d"]
  for edges in 0..(1 << 16) {
    steps = List.filled_by(4, from => {
      var needs = List<Name>()
      for to in 0..4 {
        if ((edges >> (from * 4 + to)) & 1) == 1 { needs.push(names[to]) }
      }

      step(names[from], needs)
    })

    _ = Plan(steps) catch invalid {
      :cycle(cycle) = invalid else panic("the names are all right")
      expect not cycle.is_empty() and Set.of(cycle).size == cycle.size
      for i, name in cycle {
        next = cycle[(i + 1) % cycle.size]
        expect steps.any(each => each.name == name and each.needs.any(need => need == next))
      }

      continue
    }

    expect not has_cycle(steps)
  }
}
