// Keeps the runbooks, and has their routes. A saved runbook never changes, so a review sees the
// steps that were run.
import error
import format
import json { AsText, Json }
import sql { Row }
import server/db { Page, Tx }
import server/http { Created, SignedIn }
import server/owned
import server/row
import server/tables
import server/verbs { Verbs }
import ./accounts
import ./errors
import ./plans { Plan, Step }

type Runbooks {}
Runbooks is tables.Shared { name = "runbook" }

pub fn add_routes(edit router: http.Router<Text>) {
  router.with(http.Options { max_body: 256 << 10 }, group => group.change("POST /runbooks", save))
  router.query("GET /runbooks/:id", show)
  router.read("GET /runbooks", list)
}

type Title = Text where 1 <= it.char_count() <= 200
data NewRunbook is Json { title: Title, steps: plans.Steps }
data Saved is Json, Row { id: Int }

fn save(caller: SignedIn<Text>, edit tx: Tx, new: NewRunbook) -> Created<Saved> {
  plan = Plan(new.steps) catch invalid { fail error_for(invalid) }
  author = accounts.name_of(edit tx, caller)
  Created(row.required(tx.execute_one<Saved>("""
    insert into {Runbooks.rows()} (title, saved_by, plan)
    values ({new.title}, {author}, {AsText(plan)})
    returning id
    """)))
}

fn error_for(invalid: plans.Invalid) -> error.Error {
  match invalid {
    :repeated_name(name) => errors.naming("repeated_name", "two steps have one name", [name])
    :unknown_step(name) => errors.naming("unknown_step", "a prerequisite isn't a step", [name])
    :cycle(names) => errors.naming("cycle", "these steps' prerequisites form a cycle", names)
    :timeout_without_gate(names) =>
      errors.naming("timeout_without_gate", "these steps have a timeout but no gate", names)
  }
}

data Summary is Json, Row { id: Int, title: Text, saved_by: Text, saved_at: Moment }
data RunbookRow is Row { summary: Summary, plan: AsText<Plan> }
data Runbook is Json { summary: format.Flat<Summary>, steps: List<Step> }

fn show(_: SignedIn<Text>, edit tx: Tx, id: Int) -> Runbook {
  found = error.found(tx.find<RunbookRow>(Runbooks.rows(), id))
  Runbook { summary: format.Flat(found.summary), steps: found.plan.value.steps }
}

fn list(_: SignedIn<Text>, paging: owned.Wanted<100>) -> Page<Summary> {
  db.page<Summary>(Runbooks.rows(), "id desc", paging.page())
}

pub fn plan_of(edit tx: Tx, id: Int) -> Plan? {
  tx.find<RunbookRow>(Runbooks.rows(), id)?.plan.value
}
