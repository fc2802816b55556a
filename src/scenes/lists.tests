// The order and the pages of the lists. The list of accounts is in accounts.tests.
import json
import server/scenarios { TestClient }
import /src/database
import ./helpers/engineers { engineer }
import ./helpers/requests { abort, post_run, save_runbook, set_up_host }
import ./helpers/samples { gated, step }
import ./helpers/setup { with_server }

with database

// Follows `next` to the end, and gives one field of each item, as in "3 2, 1" for two pages.
fn pages_of(client: TestClient, first: Str, field: Str) -> Text {
  var pages = List<Text>(), path = Text(first)
  loop {
    page = client.get(path)
    items = List.filled_by(page.int_at("items.size"), i => page.json_at("items.{i}.{field}"))
    pages.push(items.join(" "))
    next = json.parse(page.body).at("next").opt_text() else return pages.join(", ")
    path = "{first}&after={next}"
  }
}

test "hosts are listed by name, and runbooks and runs newest first" {
  with_server(() => {
    ann = engineer("ann")
    for host in ["web-2", "db-1", "web-1"] { set_up_host(ann, host) }
    for title in ["A", "B", "C"] {
      id = save_runbook(ann, [gated(step("a"))], title).int_at("id")
      expect post_run(ann, id).status() == 201
    }

    expect abort(ann, "/runs/2").status() == 204
    expect pages_of(ann, "/hosts?limit=2", "name") == `"db-1" "web-1", "web-2"`
    expect pages_of(ann, "/runbooks?limit=2", "title") == `"C" "B", "A"`
    expect pages_of(ann, "/runs?limit=2", "id") == "3 2, 1"
    expect pages_of(ann, "/runs?status=awaiting_approval&limit=1", "id") == "3, 1"
    expect ann.get("/runs?status=done").status() == 400
  })
}
