// A simulated host: what each action does to it, and how a rehearsal makes it fail.
import json { Json }
import sql
import ./names { Name }

pub type Action =
  | drain
  | undrain
  | restart(Restart)
  | set(SetSetting)
  | unset(UnsetSetting)
  | check_health

pub Action is Json { tag = :member("type") }

pub data Restart { process: Name }
pub data SetSetting { setting: Name, value: Text }
pub data UnsetSetting { setting: Name }

pub type ActionType = drain | undrain | restart | set | unset | check_health
pub ActionType is Json, sql.Row

pub fn type_of(action: Action) -> ActionType {
  match action {
    :drain => :drain
    :undrain => :undrain
    :restart(_) => :restart
    :set(_) => :set
    :unset(_) => :unset
    :check_health => :check_health
  }
}

// What actions change.
pub data State {
  is_drained: Bool = false,
  settings: Map<Text, Text> = Map(),
  restarts: Map<Text, Int> = Map(),
}

fn State.apply(edit self, action: Action) {
  match action {
    :drain => @is_drained = true
    :undrain => @is_drained = false
    :restart(restart) => @restarts.increment(restart.process)
    :set(set) => @settings[set.setting] = set.value
    :unset(unset) => _ = @settings.swap_remove(unset.setting)
    :check_health => {}
  }
}

// The next `times` actions of this type fail. With no `times`, they all do.
pub data Fault { action: ActionType, times: Size? = none }

fn Fault.strikes(self, action: Action) -> Bool { @action == type_of(action) and @times != some(0) }

// How long each action takes, up to an hour.
pub type DelayMs = Int where 0 <= it <= 3_600_000

// What a team sets up for a rehearsal.
pub data Behavior is Json { delay_ms: DelayMs = 0, faults: List<Fault> = [] }

pub data Host { state: State = State {}, behavior: Behavior = Behavior {} }
pub Host is Json { is_saved = true }

pub type Outcome = succeeded | failed

pub fn Host.perform(edit self, action: Action) -> Outcome {
  // So an action that's retried until it succeeds takes effect once.
  claim if result is :failed { identical(@state, old @state) }

  if edit @behavior.faults.first_where(fault => fault.strikes(action)) is some(fault) {
    if fault.times is some(times) { fault.times = times - 1 }
    return :failed
  }

  @state.apply(action)
  :succeeded
}
