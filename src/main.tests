// These tests run the real server beside an empty database, on a simulated network and clock.
import json
import keys { FakeKeys }
import server/db { Schema }
import server/scenarios { Reply, TestClient, anonymous, as_user }
import server/test_db

with scenarios

// The test database accepts any client, so its password is empty.
with Keys, KeyChecks = FakeKeys.with_keys([("DATABASE_URL", "".bytes)])

fn password_of(name: Str) -> Text { "the secret of {name}" }

fn with_server(scene: fn()) {
  admin_settings: List<Text> = ["ADMIN_NAME=admin", "ADMIN_PASSWORD={password_of("admin")}"]
  test_db.run(main, database.Migrations.steps, settings: admin_settings, scene)
}

fn credentials(name: Str, password: Str) -> Text {
  json.object().put("name", name).put("password", password).finish()
}

fn log_in(name: Str) -> TestClient {
  as_user(name).with_login(anonymous().post("/login", credentials(name, password_of(name))))
}

// ## Accounts and groups

test "the admin logs in and adds a group" {
  with_server(() => {
    expect anonymous().post("/login", credentials("admin", "a wrong guess")).status() == 401
    expect anonymous().put("/groups/oxides", "").status() == 401

    admin = log_in("admin")
    for _ in 0..2 { expect admin.put("/groups/oxides", "").status() == 204 }
    expect admin.put("/groups/Oxides", "").status() == 404
    expect test_db.rows("select name from research_group").size == 1
  })
}
