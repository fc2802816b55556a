// Checks a runbook's steps, and puts them in an order that they can run in.
import json { Json }
import ./names { Name }
import ./ordering
import ./simulator { Action }

pub const max_steps = 500

// A step, as a team writes it. `host` is a role, such as "primary", which each run gives to one of
// the hosts. `needs` names its prerequisites.
pub data Step is Json {
  name: Name,
  host: Name,
  action: Action,
  compensation: Action? = none,
  needs: List<Name> = [],
  is_gated: Bool = false,
  gate_timeout_ms: GateTimeoutMs? = none,
  max_attempts: MaxAttempts = 3,
}

// Up to a week.
pub type GateTimeoutMs = Int where 1 <= it <= 604_800_000

pub type MaxAttempts = Int where 1 <= it <= 1_000

pub type Steps = List<Step> where 1 <= it.size <= max_steps

// `prerequisites` has the positions of the steps that each step needs.
pub type Plan { pub readonly steps: List<Step>, pub readonly prerequisites: List<List<Size>> }
  claim @prerequisites.size == @steps.size
  // Every step that a step needs comes before it, so there's no cycle.
  claim every at, step in @steps { are_earlier(step.needs, @prerequisites[at], @steps[..at]) }

pub Plan is Json { is_saved = true }

// Whether `positions` are where `earlier` has the steps with these names.
fn are_earlier(names: [Name], positions: [Size], earlier: [Step]) -> Bool {
  positions.size == names.size and every i, position in positions {
    position < earlier.size and earlier[position].name == names[i]
  }
}

// In a cycle, each step needs the next, and the last needs the first.
pub type Invalid =
  | repeated_name(Text)
  | unknown_step(Text)
  | cycle(List<Text>)
  | timeout_without_gate(List<Text>)

pub fn Plan.new(written: [Step]) -> Plan {
  claim terminates
  claim never panics
  claim if succeeds {
    result.steps.size == written.size and every step in written { result.steps.has(step) }
  }

  claim if succeeds { has_unique_names(written) and has_unique_names(result.steps) }
  claim if succeeds {
    every step in written { not has_stray_timeout(step) }
  }

  // A runbook is only rejected for a fault that it has, and the error names the steps at fault.
  claim if fails :repeated_name(name) { is_repeated(name, written) }
  claim if fails :unknown_step(name) { is_unknown(name, written) }
  claim if fails :cycle(names) { is_cycle(names, written) and has_no_repeats(names) }
  claim if fails :timeout_without_gate(names) { are_stray_timeouts(names, written) }

  needs = find_prerequisites(written)
  order = ordering.sort(needs) catch cycle {
    fail Invalid.cycle(name_cycle(cycle.nodes, needs, written))
  }

  ungated = ungated_with_timeouts(written)
  if not ungated.is_empty() { fail Invalid.timeout_without_gate(ungated) }

  Plan {
    steps: order.nodes.map(node => written[node]),
    prerequisites: order.nodes.map(node => needs[node].map(need => order.places[need])),
  }
}

fn ungated_with_timeouts(steps: [Step]) -> List<Text> {
  steps
    .filter(step => step.gate_timeout_ms is not none and not step.is_gated)
    .map(step => step.name)
}

fn name_cycle(nodes: [Size], needs: [List<Size>], steps: [Step]) -> List<Text> {
  proved require are_prerequisites(needs, steps) and has_unique_names(steps)
  proved require ordering.is_cycle(nodes, needs)
  claim is_cycle(result, steps) and has_no_repeats(result)

  names: List<Text> = nodes.map(node => steps[node].name)
  prove every i, node in nodes {
    next = if i + 1 < nodes.size { i + 1 } else { 0 }
    steps[node].name == names[i] and has_need(steps[node], names[next])
  }

  names
}

fn find_prerequisites(steps: [Step]) -> List<List<Size>> {
  claim if fails :repeated_name(name) { is_repeated(name, steps) }
  claim if fails :unknown_step(name) { is_unknown(name, steps) }
  claim never fails :cycle(_) | :timeout_without_gate(_)
  claim if succeeds { has_unique_names(steps) and are_prerequisites(result, steps) }

  var positions = Map<Text, Size>()
  for at, step in steps {
    invariant every name, position in positions { position < at and steps[position].name == name }
    invariant every i in 0..at { positions.get(steps[i].name) == i }

    if positions.has(step.name) { fail Invalid.repeated_name(step.name) }
    positions[step.name] = at
  }

  steps.map(
    step => step.needs.map(name => positions.get(name) else fail Invalid.unknown_step(name))
  )
}

// ## What the claims mean

pub spec fn has_unique_names(steps: [Step]) -> Bool {
  every i in 0..steps.size {
    every j in 0..i { steps[j].name != steps[i].name }
  }
}

pub spec fn has_no_repeats(names: [Text]) -> Bool {
  every i in 0..names.size {
    every j in 0..i { names[j] != names[i] }
  }
}

spec fn are_prerequisites(needs: [List<Size>], steps: [Step]) -> Bool {
  needs.size == steps.size and every at, step in steps { are_earlier(step.needs, needs[at], steps) }
}

pub spec fn is_repeated(name: Str, steps: [Step]) -> Bool {
  any i in 0..steps.size {
    steps[i].name == name and any j in 0..i { steps[j].name == name }
  }
}

pub spec fn is_unknown(name: Str, steps: [Step]) -> Bool {
  (any step in steps { has_need(step, name) }) and every step in steps { step.name != name }
}

pub spec fn has_stray_timeout(step: Step) -> Bool {
  step.gate_timeout_ms is not none and not step.is_gated
}

// Whether some steps have a timeout but no gate, and these are their names.
pub spec fn are_stray_timeouts(names: [Text], steps: [Step]) -> Bool {
  names.size > 0
    and (every name in names {
      any step in steps { step.name == name and has_stray_timeout(step) }
    })
    and every step in steps {
      if has_stray_timeout(step) {
        any name in names { step.name == name }
      }
    }
}

pub spec fn has_need(step: Step, name: Str) -> Bool {
  any need in step.needs { need == name }
}

// Whether each of these steps needs the next, and the last needs the first.
pub spec fn is_cycle(names: [Text], steps: [Step]) -> Bool {
  names.size > 0 and every i, name in names {
    next = if i + 1 < names.size { names[i + 1] } else { names[0] }
    any step in steps { step.name == name and has_need(step, next) }
  }
}

// No runbook that has a cycle gets a plan, whichever of its steps are in that cycle.
pub proof fn cycles_are_rejected(written: [Step], names: [Text]) {
  claim if Plan(written) returns _ { not is_cycle(names, written) }

  if Plan(written) returns plan {
    if is_cycle(names, written) { none_is_in_a_cycle(plan, names, plan.steps.size) }
  }
}

// The first step of a plan that was in a cycle would need an earlier one that's in it too.
proof fn none_is_in_a_cycle(plan: Plan, names: [Text], count: Size) {
  require has_unique_names(plan.steps), is_cycle(names, plan.steps), count <= plan.steps.size
  claim every at in 0..count {
    every name in names { plan.steps[at].name != name }
  }

  if count > 0 { none_is_in_a_cycle(plan, names, count - 1) }
}
