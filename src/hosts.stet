// Keeps the simulated hosts, and has their routes.
import error
import json { AsText, Json }
import sql { Row }
import server/db { Db, Page, Tx }
import server/http { SignedIn }
import server/owned
import server/tables
import server/verbs { Verbs }
import ./names { Name }
import ./simulator { Action, Behavior, Outcome }

type Hosts {}
Hosts is tables.Shared { name = "host" }

// It leaves out the column `is_drained`, so saving one can't change a host's state.
data HostRow { name: Text, behavior: AsText<Behavior> }
HostRow is Row { keyed_by = ["name"] }

// A host may have any number of settings and processes, so each has a row, and an action only
// touches its own.
type Settings {}
Settings is tables.Shared { name = "host_setting" }

type Processes {}
Processes is tables.Shared { name = "host_process" }

pub fn add_routes(edit router: http.Router<Text>) {
  router.change("PUT /hosts/:name", set_up)
  router.query("GET /hosts/:name", show)
  router.read("GET /hosts", list)
}

// Adds the host if it's new. Its state is left alone, so a fault can be mended during a run.
fn set_up(_: SignedIn<Text>, edit tx: Tx, name: Name, behavior: Behavior) {
  claim never uses Db.write except [add_if_new, change]
  claim before Tx.save<Hosts, sql.Everyone, HostRow>(_, _, _, now) {
    now.name == name and identical(now.behavior.value, behavior)
  }

  add_if_new(edit tx, name)
  change(edit tx, name, (edit current) => current = behavior)
}

fn add_if_new(edit tx: Tx, name: Str) {
  tx.execute("""
    insert into {Hosts.rows()} (name, behavior) values ({name}, {AsText(Behavior {})})
    on conflict (name) do nothing
    """)
}

// Locks the host, which has to exist. None is ever removed.
fn change<R>(edit tx: Tx, name: Str, edit_behavior: fn(edit Behavior) -> R) -> R {
  claim never uses Db.write except [Tx.save]

  row = tx.find_for_update<HostRow>(Hosts.rows(), name) else panic("a host is never removed")
  var behavior = copy row.behavior.value
  result = edit_behavior(edit behavior)
  tx.save(Hosts.rows(), row, HostRow { name, behavior: AsText(behavior) })
  result
}

// What actions change.
pub data State {
  is_drained: Bool = false,
  settings: Map<Text, Text> = Map(),
  restarts: Map<Text, Int> = Map(),
}

pub data Host is Json { state: State, behavior: Behavior }

fn show(_: SignedIn<Text>, edit tx: Tx, name: Name) -> Host {
  behavior = error.found(tx.find<HostRow>(Hosts.rows(), name)).behavior.value
  Host { state: state_of(edit tx, name), behavior }
}

data Setting is Row { name: Text, value: Text }
data Process is Row { name: Text, restarts: Int }

fn state_of(edit tx: Tx, host: Str) -> State {
  is_drained = tx.one<Bool>("select is_drained from {Hosts.rows()} where name = {host}")
    else panic("a host is never removed")
  settings = tx.all<Setting>("select * from {Settings.rows()} where host = {host} order by id")
  processes = tx.all<Process>("select * from {Processes.rows()} where host = {host} order by id")
  State {
    is_drained,
    settings: Map.of(settings, setting => (setting.name, setting.value)),
    restarts: Map.of(processes, process => (process.name, process.restarts)),
  }
}

data Listed is Json, Row { name: Text }

fn list(_: SignedIn<Text>, paging: owned.Wanted<100>) -> Page<Listed> {
  db.page<Listed>(Hosts.rows(), "name", paging.page())
}

// ## For runs

// Returns those of `names` that no host has.
pub fn missing(edit tx: Tx, names: [Text]) -> List<Text> {
  found = tx.all<Text>("select name from {Hosts.rows()} where name = any({names})")
  names.filter(name => not found.has(name))
}

// How long an action takes on this host.
pub fn delay(edit tx: Tx, name: Str) -> Duration {
  row = tx.find<HostRow>(Hosts.rows(), name) else panic("a host is never removed")
  Duration.from_ms(row.behavior.value.delay_ms)
}

pub fn perform(edit tx: Tx, name: Str, action: Action) -> Outcome {
  // The outcome is decided once, by the host as it's locked, and what that uses up of a fault is
  // saved.
  claim Behavior.decide.calls.size <= 1
  claim before Behavior.decide(behavior, _) {
    last Tx.find_for_update<HostRow> returned some(locked)
      and identical(locked.behavior.value, behavior)
  }

  claim if succeeds {
    any Behavior.decide(behavior, asked) returned outcome {
      asked == action
        and outcome == result
        and any Tx.save<Hosts, sql.Everyone, HostRow>(_, _, _, now) returned _ {
          now.name == name and identical(now.behavior.value, behavior)
        }
    }
  }

  // Only a success changes the state, so an action that's retried until then takes effect once.
  claim never uses Db.write except [change, apply]
  claim if succeeds { (apply returned _) == (result is :succeeded) }
  claim before apply(_, host, applied) { not apply called and host == name and applied == action }

  outcome = change(edit tx, name, (edit behavior) => behavior.decide(action))
  if outcome is :succeeded { apply(edit tx, name, action) }
  outcome
}

fn apply(edit tx: Tx, host: Str, action: Action) {
  match action {
    :drain => tx.execute("update {Hosts.rows()} set is_drained = true where name = {host}")
    :undrain => tx.execute("update {Hosts.rows()} set is_drained = false where name = {host}")
    :restart(restart) => tx.execute("""
      insert into {Processes.rows()} (host, name, restarts) values ({host}, {restart.process}, 1)
      on conflict (host, name) do update set restarts = host_process.restarts + 1
      """)
    :set(set) => tx.execute("""
      insert into {Settings.rows()} (host, name, value) values ({host}, {set.setting}, {set.value})
      on conflict (host, name) do update set value = excluded.value
      """)
    :unset(unset) =>
      tx.execute("delete from {Settings.rows()} where host = {host} and name = {unset.setting}")
    :check_health => {}
  }
}
