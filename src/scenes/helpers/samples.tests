// Steps, runbooks and hosts' behaviors for tests to use.
import /src/names { Name }
import /src/plans { Step }
import /src/simulator { Restart, SetSetting, UnsetSetting }

// ## Steps

// A step that sets the setting of its own name, on the host that has the role "web".
pub fn step(name: Name, needs: List<Name> = []) -> Step {
  Step { name, host: "web", action: :set(SetSetting { setting: name, value: "on" }), needs }
}

pub fn gated(take inner: Step) -> Step { Step { ..inner, is_gated: true } }

pub fn timed(take inner: Step, timeout_ms: plans.GateTimeoutMs) -> Step {
  Step { ..inner, is_gated: true, gate_timeout_ms: timeout_ms }
}

pub fn undoable(take inner: Step) -> Step {
  Step { ..copy inner, compensation: :unset(UnsetSetting { setting: inner.name }) }
}

// A host counts restarts, so this shows an action or a compensation that took effect twice.
pub fn counted(name: Name, needs: List<Name> = []) -> Step {
  Step {
    ..step(name, needs),
    action: :restart(Restart { process: name }),
    compensation: :restart(Restart { process: "undo-{name}" }),
  }
}

// A step that gives up at once, on a host where health checks fail.
pub fn doomed(needs: List<Name>) -> Step {
  Step { ..step("check", needs), action: :check_health, max_attempts: 1 }
}

// An action of this type, on the setting or the process that has this name.
pub fn action_on(name: Name, kind: simulator.ActionType, value: Str = "on") -> simulator.Action {
  match kind {
    :drain => :drain
    :undrain => :undrain
    :restart => :restart(Restart { process: name })
    :set => :set(SetSetting { setting: name, value })
    :unset => :unset(UnsetSetting { setting: name })
    :check_health => :check_health
  }
}

// A name of `size` characters, which ends with `number`.
pub fn numbered(number: Int, size: Int) -> Name { number.zero_pad(size) }

// ## Runbooks

// The runbook of README.md's rehearsal.
pub fn safe_mode() -> List<Step> {
  flip = Step {
    ..gated(step("flip", ["drain"])),
    action: action_on("mode", :set, "safe"),
    compensation: action_on("mode", :unset),
  }

  [
    Step { ..step("drain"), action: :drain, compensation: :undrain },
    flip,
    Step { ..step("check", ["flip"]), action: :check_health },
  ]
}

pub fn safe_mode_within(timeout_ms: plans.GateTimeoutMs) -> List<Step> {
  safe_mode().map(each => if each.is_gated { timed(each, timeout_ms) } else { each })
}

// ## Hosts

pub const two_hosts: Map<Text, Text> = Map.of_pairs([("web", "web-1"), ("db", "db-1")])

pub const unhealthy: Str = `{"faults":[{"action":"check_health"}]}`

// A host that fails its next actions of this type.
pub fn fails_times(kind: simulator.ActionType, times: Int) -> Text {
  "\{\"faults\":[\{\"action\":\"{kind}\",\"times\":{times}}]}"
}
