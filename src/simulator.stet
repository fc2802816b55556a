// A simulated host: the actions that it takes, and how a rehearsal makes them fail.
import json { Json }
import sql
import ./names { Name }

pub type Action =
  | drain
  | undrain
  | restart(Restart)
  | set(SetSetting)
  | unset(UnsetSetting)
  | check_health

pub Action is Json { tag = :member("type") }

pub data Restart { process: Name }
pub data SetSetting { setting: Name, value: Text }
pub data UnsetSetting { setting: Name }

pub type ActionType = drain | undrain | restart | set | unset | check_health
pub ActionType is Json, sql.Row

pub fn type_of(action: Action) -> ActionType {
  match action {
    :drain => :drain
    :undrain => :undrain
    :restart(_) => :restart
    :set(_) => :set
    :unset(_) => :unset
    :check_health => :check_health
  }
}

// The next `times` actions of this type fail. With no `times`, they all do.
pub data Fault { action: ActionType, times: Size? = none }

fn Fault.strikes(self, action: Action) -> Bool { @action == type_of(action) and @times != some(0) }

// How long each action takes, up to an hour.
pub type DelayMs = Int where 0 <= it <= 3_600_000

// What a team sets up for a rehearsal.
pub data Behavior { delay_ms: DelayMs = 0, faults: List<Fault> = [] }
pub Behavior is Json { is_saved = true }

pub type Outcome = succeeded | failed

// Decides how an attempt at this action goes. A failure is counted against its fault.
pub fn Behavior.decide(edit self, action: Action) -> Outcome {
  edit fault = @faults.first_where(each => each.strikes(action)) else return :succeeded
  if fault.times is some(times) { fault.times = times - 1 }
  :failed
}
