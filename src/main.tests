// These tests run the real server beside an empty database, on a simulated network and clock.
import json
import keys { FakeKeys }
import server/db { Schema }
import server/scenarios { Reply, anonymous }
import server/test_db

with scenarios

// The test database accepts any client, so its password is empty.
with Keys, KeyChecks = FakeKeys.with_keys([("DATABASE_URL", "".bytes)])

fn with_server(scene: fn()) {
  admin_settings = ["ADMIN_NAME=root", "ADMIN_PASSWORD=a long phrase of root"]
  test_db.run(main, database.Migrations.steps, settings: admin_settings, scene)
}

fn credentials(name: Str, password: Str) -> Text {
  json.object().put("name", name).put("password", password).finish()
}

fn log_in(name: Str, password: Str) -> Reply {
  anonymous().post("/login", credentials(name, password))
}

// ## Accounts

test "the first admin logs in, but only with their password" {
  with_server(() => {
    expect log_in("root", "a guess at it").status() == 401
    expect not log_in("root", "a long phrase of root").text_at("token").is_empty()
  })
}
