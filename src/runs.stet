// The routes for runs.
import error
import format
import json { Json }
import sql { Row }
import server/db { Page, Tx }
import server/http { Created, SignedIn }
import server/owned
import server/verbs { Verbs }
import ./accounts
import ./engine { Run, Status }
import ./errors
import ./executor { Cast, Decision, RunRow }
import ./history
import ./hosts
import ./names { Name }
import ./plans { Plan }
import ./runbooks

pub fn add_routes(edit router: http.Router<Text>) {
  // Each of a runbook's steps may have a role of its own, and this names a host for each.
  router.with(http.Options { max_body: 128 << 10 }, group => group.change("POST /runs", start))
  router.change("POST /runs/:id/rerun", rerun)
  router.write("POST /runs/:id/steps/:step/approve", approve)
  router.write("POST /runs/:id/steps/:step/refuse", refuse)
  router.write("POST /runs/:id/abort", abort)
  router.query("GET /runs/:id", show)
  router.read("GET /runs", list)
  router.query("GET /runs/:id/events", list_events)
}

data NewRun is Json { runbook_id: Int, hosts: Cast }
data Started is Json { id: Int }

fn start(caller: SignedIn<Text>, edit tx: Tx, new: NewRun) -> Created<Started> {
  claim before executor.start(_, _, _, _, starter) { is_name_of(caller, starter) }

  // It's the runbook that was asked for, on the hosts that were asked for, once they're checked.
  claim before executor.start(_, runbook_id, plan, cast, _) {
    runbook_id == new.runbook_id
      and identical(cast, new.hosts)
      and (any runbooks.plan_of(_, id) returned some(found) { id == runbook_id and found == plan })
      and any check_cast(_, planned, checked) returned _ {
        planned == plan and identical(checked, cast)
      }
  }

  plan = runbooks.plan_of(edit tx, new.runbook_id)
    else fail error.new(422, "there's no such runbook", code: "unknown_runbook")
  check_cast(edit tx, plan, new.hosts)
  starter = accounts.name_of(edit tx, caller)
  Created(Started { id: executor.start(edit tx, new.runbook_id, plan, new.hosts, starter) })
}

fn rerun(caller: SignedIn<Text>, edit tx: Tx, id: Int) -> Created<Started> {
  claim before executor.rerun(_, run_id, starter) { run_id == id and is_name_of(caller, starter) }

  starter = accounts.name_of(edit tx, caller)
  Created(Started { id: executor.rerun(edit tx, id, starter) })
}

spec fn is_name_of(caller: SignedIn<Text>, name: Str) -> Bool {
  any accounts.name_of(_, asked) returned found { asked.id == caller.id and found == name }
}

fn check_cast(edit tx: Tx, plan: Plan, cast: Cast) {
  roles = Set.of(plan.steps.map(step => Text(step.host)))
  errors.reject_any(
    "missing_role",
    "these roles need hosts",
    roles.keys().filter(role => not cast.has(role)),
  )
  errors.reject_any(
    "unknown_role",
    "no step has these roles",
    cast.keys().filter(role => not roles.has(role)),
  )
  errors.reject_any(
    "unknown_host",
    "these hosts don't exist",
    hosts.missing(edit tx, cast.values()),
  )
}

type Reason = Text
  where it.char_count() <= 500 and not it.is_blank() and not it.has('\0'),
    "must be 1 to 500 characters, not all white space, with no NUL"

data Why is Json { reason: Reason }

fn approve(caller: SignedIn<Text>, id: Int, step: Name) {
  claim before decide(by, run_id, decision) {
    by.id == caller.id and run_id == id and decision == :approve(step)
  }

  claim if succeeds { decide returned _ }

  decide(caller, id, :approve(step))
}

fn refuse(caller: SignedIn<Text>, id: Int, step: Name, why: Why) {
  claim before decide(by, run_id, decision) {
    by.id == caller.id and run_id == id and decision == :refuse(step, why.reason)
  }

  claim if succeeds { decide returned _ }

  decide(caller, id, :refuse(step, why.reason))
}

fn abort(caller: SignedIn<Text>, id: Int, why: Why) {
  claim before decide(by, run_id, decision) {
    by.id == caller.id and run_id == id and decision == :abort(why.reason)
  }

  claim if succeeds { decide returned _ }

  decide(caller, id, :abort(why.reason))
}

fn decide(caller: SignedIn<Text>, id: Int, decision: Decision) {
  claim before executor.decide(_, run_id, engineer, decided) {
    run_id == id and decided == decision and is_name_of(caller, engineer)
  }

  claim if succeeds { db.transaction returned _ and executor.decide returned _ }

  db.transaction(tx => {
    engineer = accounts.name_of(edit tx, caller)
    executor.decide(edit tx, id, engineer, decision)
  })
}

data Summary is Json, Row {
  id: Int,
  runbook_id: Int,
  started_by: Text,
  started_at: Moment,
  status: Status,
}

data Filter is http.Query { status: Status? = none }

fn list(_: SignedIn<Text>, filter: Filter, paging: owned.Wanted<100>) -> Page<Summary> {
  var rows = executor.runs()
  if filter.status is some(status) { rows = rows.where("status = {status}") }
  db.page<Summary>(rows, "id desc", paging.page())
}

data StepView {
  name: Text,
  host: Text,
  status: engine.StepStatus,
  attempts: Int,
  approved_by: Text?,
  expires_at: Moment?,
}

data RunView is Json {
  summary: format.Flat<Summary>,
  rerun_of: Int?,
  cause: history.Entry?,
  steps: List<StepView>,
}

fn show(_: SignedIn<Text>, edit tx: Tx, id: Int) -> RunView {
  summary = error.found(tx.find<Summary>(executor.runs(), id))
  stored = error.found(tx.find<RunRow>(executor.runs(), id))
  steps = List.filled_by(stored.state.value.progress.size, step => view_step(stored, step))
  is_undoing = summary.status is :rolling_back | :rolled_back
  cause = if is_undoing { history.cause_of(edit tx, id) } else { none }
  RunView { summary: format.Flat(summary), rerun_of: stored.rerun_of, cause, steps }
}

fn view_step(stored: RunRow, step: Size) -> StepView {
  run = stored.state.value
  StepView {
    name: run.plan.steps[step].name,
    host: stored.host_of(step),
    status: run.step_status(step),
    attempts: run.progress[step].action.attempts,
    approved_by: run.progress[step].approver,
    expires_at: run.expires_at(step),
  }
}

fn list_events(
  _: SignedIn<Text>,
  edit tx: Tx,
  id: Int,
  paging: owned.Wanted<1_000>,
) -> Page<history.Entry> {
  _ = error.found(tx.find<Summary>(executor.runs(), id))
  history.page(edit tx, id, paging.page())
}
