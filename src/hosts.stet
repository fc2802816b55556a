// Keeps the simulated hosts, and has their routes.
import error
import json { AsText, Json }
import sql { Row }
import server/db { Page, Tx }
import server/http { SignedIn }
import server/owned
import server/tables
import server/verbs { Verbs }
import ./names { Name }
import ./simulator { Action, Behavior, Host, Outcome }

type Hosts {}
Hosts is tables.Shared { name = "host" }

data HostRow { name: Text, simulation: AsText<Host> }
HostRow is Row { keyed_by = ["name"] }

pub fn add_routes(edit router: http.Router<Text>) {
  router.change("PUT /hosts/:name", set_up)
  router.read("GET /hosts/:name", show)
  router.read("GET /hosts", list)
}

// Adds the host if it's new. Its state is left alone, so a fault can be mended during a run.
fn set_up(_: SignedIn<Text>, edit tx: Tx, name: Name, behavior: Behavior) {
  claim before Tx.save<Hosts, sql.Everyone, HostRow>(_, _, was, now) {
    identical(now.simulation.value, Host { ..was.simulation.value, behavior })
  }

  tx.execute("""
    insert into {Hosts.rows()} (name, simulation) values ({name}, {AsText(Host {})})
    on conflict (name) do nothing
    """)
  change(edit tx, name, (edit host) => host.behavior = behavior)
}

// The host has to exist. None is ever removed.
fn change<R>(edit tx: Tx, name: Str, edit_host: fn(edit Host) -> R) -> R {
  row = tx.find_for_update<HostRow>(Hosts.rows(), name) else panic("a host is never removed")
  var host = copy row.simulation.value
  result = edit_host(edit host)
  tx.save(Hosts.rows(), row, HostRow { name, simulation: AsText(host) })
  result
}

fn show(_: SignedIn<Text>, name: Name) -> Host {
  error.found(db.find<HostRow>(Hosts.rows(), name)).simulation.value
}

data Listed is Json, Row { name: Text }

fn list(_: SignedIn<Text>, paging: owned.Wanted<100>) -> Page<Listed> {
  db.page<Listed>(Hosts.rows(), "name", paging.page())
}

// ## For runs

// Returns those of `names` that no host has.
pub fn missing(edit tx: Tx, names: [Text]) -> List<Text> {
  found = tx.all<Text>("select name from {Hosts.rows()} where name = any({names})")
  names.filter(name => not found.has(name))
}

// How long an action takes on this host.
pub fn delay(edit tx: Tx, name: Str) -> Duration {
  row = tx.find<HostRow>(Hosts.rows(), name) else panic("a host is never removed")
  Duration.from_ms(row.simulation.value.behavior.delay_ms)
}

pub fn perform(edit tx: Tx, name: Str, action: Action) -> Outcome {
  // The host is asked once, and the state that this leaves it in is saved.
  claim Host.perform.calls.size <= 1
  claim if succeeds {
    any Host.perform(host, asked) returned outcome {
      asked == action
        and outcome == result
        and any Tx.save<Hosts, sql.Everyone, HostRow>(_, _, _, now) returned _ {
          now.name == name and identical(now.simulation.value, host)
        }
    }
  }

  change(edit tx, name, (edit host) => host.perform(action))
}
