// Reads what the server shows of its hosts, its runs and their records.
import json
import server/scenarios { TestClient, becomes_true }
import /src/history
import /src/hosts
import /src/plans { Step }
import ./record_check { check_record, steps_with }
import ./samples { two_hosts }

pub fn state_of(client: TestClient, host: Str) -> hosts.State {
  json.decode<hosts.Host>(client.get("/hosts/{host}").body).state
}

// ## Runs

data ShownStep { name: Text, attempts: Int, approved_by: Text? }
data ShownRun is json.Json { steps: List<ShownStep> }

pub fn count_runs(client: TestClient) -> Int { client.get("/runs").int_at("items.size") }

pub fn reaches(client: TestClient, run: Str, status: Str) -> Bool {
  becomes_true(2m, () => client.get(run).text_at("status") == status)
}

pub fn step_statuses(client: TestClient, run: Str) -> Text {
  shown = client.get(run)
  List.filled_by(shown.int_at("steps.size"), i => shown.text_at("steps.{i}.status")).join(" ")
}

pub fn steps_reach(client: TestClient, run: Str, statuses: Str) -> Bool {
  becomes_true(2m, () => step_statuses(client, run) == statuses)
}

// Each step's `approved_by`, with "-" for none.
pub fn approvers_of(client: TestClient, run: Str) -> List<Text> {
  json.decode<ShownRun>(client.get(run).body).steps.map(shown => shown.approved_by else "-")
}

pub fn expires_at(client: TestClient, run: Str, at: Int) -> Moment {
  json.decode<Moment>(client.get(run).json_at("steps.{at}.expires_at"))
}

pub fn has_field(client: TestClient, run: Str, field: Str) -> Bool {
  client.get(run).body.contains("\"{field}\":")
}

// All that's shown of a run and its record.
pub fn all_of(client: TestClient, run: Str) -> Text {
  client.get(run).body + client.get("{run}/events").body
}

// ## Records

data Events is json.Json { items: List<history.Event> }

pub fn events_of(client: TestClient, run: Str) -> List<history.Event> {
  json.decode<Events>(client.get("{run}/events").body).items
}

// The run's events, as in "run_started ann, action_began a".
pub fn story_of(client: TestClient, run: Str) -> Text {
  events_of(client, run)
    .map(
      event => [Text(event.kind.name), event.step else "", event.engineer else ""]
        .filter(word => not word.is_empty())
        .join(" ")
    )
    .join(", ")
}

pub fn time_of(client: TestClient, run: Str, kind: history.Kind) -> Moment {
  events_of(client, run).first_where(event => event.kind == kind)?.at else panic("it's on record")
}

// Expects that the run's cause is its first event of this kind, just as the record shows it.
pub fn expect_cause(client: TestClient, run: Str, kind: history.Kind) -> history.Event {
  events = events_of(client, run)
  at = events.find_where(event => event.kind == kind) else panic("the record has that event")
  expect client.get(run).json_at("cause") == client.get("{run}/events").json_at("items.{at}")
  events[at]
}

// Checks the whole record of a run that Ann started, and expects it to agree with what the run
// shows, and with what its hosts went through. Its steps have to be `counted` or `doomed`.
pub fn expect_true_record(client: TestClient, run: Str, steps: [Step]) {
  events = events_of(client, run)
  check_record(events, steps, two_hosts, "ann")

  for shown in json.decode<ShownRun>(client.get(run).body).steps {
    own = events.filter(event => event.step == shown.name)
    expect shown.attempts == own.count(event => event.kind == :action_began)
    expect shown.approved_by == own.first_where(event => event.kind == :approved)?.engineer
  }

  for name in Set.of(events.filter_map(event => event.host)) {
    there = events.filter(event => event.host == name and event.action == :restart)
    var restarts = Map<Text, Int>()
    for done in steps_with(there, :action_succeeded) { restarts.increment(done) }
    for undone in steps_with(there, :compensation_succeeded) { restarts.increment("undo-{undone}") }
    expect state_of(client, name).restarts == restarts
  }
}
