// Checks a runbook's steps, and puts them in an order that they can run in.
import graph
import json { Json }
import ./names { Name }
import ./simulator { Action }

pub const max_steps = 500

// A step, as a team writes it. `host` is a role, such as "primary", which each run gives to one of
// the hosts. `needs` names its prerequisites.
pub data Step is Json {
  name: Name,
  host: Name,
  action: Action,
  compensation: Action? = none,
  needs: List<Name> = [],
  is_gated: Bool = false,
  max_attempts: MaxAttempts = 3,
}

pub type MaxAttempts = Int where 1 <= it <= 1_000

pub type Steps = List<Step> where 1 <= it.size <= max_steps

// `prerequisites` has the positions of the steps that each step needs.
pub type Plan { pub readonly steps: List<Step>, pub readonly prerequisites: List<List<Size>> }
  claim @prerequisites.size == @steps.size
  // Every step that a step needs comes before it, so there's no cycle.
  claim every at, step in @steps { are_earlier(step.needs, @prerequisites[at], @steps[..at]) }

pub Plan is Json { is_saved = true }

// Whether `positions` are where `earlier` has the steps with these names.
fn are_earlier(names: [Name], positions: [Size], earlier: [Step]) -> Bool {
  positions.size == names.size and every i, position in positions {
    position < earlier.size and earlier[position].name == names[i]
  }
}

// In a cycle, each step needs the next, and the last needs the first.
pub type Invalid = repeated_name(Text) | unknown_step(Text) | cycle(List<Text>)

pub fn Plan.new(written: [Step]) -> Plan {
  claim if succeeds {
    result.steps.size == written.size and every step in written { result.steps.has(step) }
  }

  steps = in_running_order(written)
  prerequisites = find_prerequisites(steps)
  if not every at, step in steps { are_earlier(step.needs, prerequisites[at], steps[..at]) } {
    panic("the steps are in running order")
  }

  Plan { steps, prerequisites }
}

fn in_running_order(steps: [Step]) -> List<Step> {
  needs = graph.Graph.of(find_prerequisites(steps), (edges, positions) => {
    for position in positions { edges.add(position) }
  })

  order = needs.reverse_toposort() catch cycle {
    fail Invalid.cycle(cycle.nodes.map(node => steps[node].name))
  }

  order.map(node => steps[node])
}

fn find_prerequisites(steps: [Step]) -> List<List<Size>> {
  var positions = Map<Text, Size>()
  for at, step in steps {
    if positions.has(step.name) { fail Invalid.repeated_name(step.name) }
    positions[step.name] = at
  }

  steps.map(
    step => step.needs.map(name => positions.get(name) else fail Invalid.unknown_step(name))
  )
}
