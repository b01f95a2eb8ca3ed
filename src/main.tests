// These tests run the real server beside an empty database, on a simulated network and clock.
import json
import keys { FakeKeys }
import server/db { Schema }
import server/scenarios { Reply, TestClient, anonymous, as_user }
import server/test_db

with scenarios

// The test database accepts any client, so its password is empty.
with Keys, KeyChecks = FakeKeys.with_keys([("DATABASE_URL", "".bytes)])

fn password_of(name: Str) -> Text { "the secret of {name}" }

fn with_server(scene: fn()) {
  admin_settings: List<Text> = ["ADMIN_NAME=admin", "ADMIN_PASSWORD={password_of("admin")}"]
  test_db.run(main, database.Migrations.steps, settings: admin_settings, scene)
}

fn credentials(name: Str, password: Str) -> Text {
  json.object().put("name", name).put("password", password).finish()
}

fn log_in(name: Str) -> TestClient {
  as_user(name).with_login(anonymous().post("/login", credentials(name, password_of(name))))
}

data Person { id: Text, client: TestClient }

// Adds an account in each of `group_names`, and any of those groups that's missing.
fn add_person(admin: TestClient, name: Str, group_names: [Str]) -> Person {
  id = admin.post("/members", credentials(name, password_of(name))).text_at("id")
  for group in group_names {
    expect admin.put("/groups/{group}", "").status() == 204
    expect admin.put("/groups/{group}/members/{id}", "").status() == 204
  }

  Person { id, client: log_in(name) }
}

// ## Accounts and groups

test "the admin logs in and adds a group" {
  with_server(() => {
    expect anonymous().post("/login", credentials("admin", "a wrong guess")).status() == 401
    expect anonymous().put("/groups/oxides", "").status() == 401

    admin = log_in("admin")
    for _ in 0..2 { expect admin.put("/groups/oxides", "").status() == 204 }
    expect admin.put("/groups/Oxides", "").status() == 404
    expect test_db.rows("select name from research_group").size == 1
  })
}

test "only the admin manages accounts and memberships" {
  with_server(() => {
    admin = log_in("admin")
    Person { id, client: ann } = add_person(admin, "ann", ["oxides"])
    expect admin.put("/groups/proteins", "").status() == 204

    expect ann.put("/groups/proteins/members/{id}", "").status() == 403
    expect ann.delete("/groups/oxides/members/{id}").status() == 403
    expect ann.put("/groups/mine", "").status() == 403
    expect ann.post("/members", credentials("bo", password_of("bo"))).status() == 403
    expect ann.get("/members").status() == 403 and ann.delete("/members/{id}").status() == 403
    expect ann.get("/groups").json_at("items")
      == `[{"name":"oxides","is_mine":true},{"name":"proteins","is_mine":false}]`

    expect admin.post("/members", credentials("Ann", password_of("bo"))).status() == 409
    expect admin.put("/groups/missing/members/{id}", "").status() == 404
    expect admin.put("/groups/oxides/members/missing", "").status() == 404
    expect admin.get("/members").json_at("items.1.groups") == `["oxides"]`

    expect admin.delete("/groups/oxides/members/{id}").status() == 204
    expect ann.get("/groups").json_at("items.0.is_mine") == "false"
  })
}

test "a session ends with a logout, a new password or the account's removal" {
  with_server(() => {
    admin = log_in("admin")
    Person { id, client: first } = add_person(admin, "ann", ["oxides"])
    second = log_in("ann")
    expect first.post("/logout", "").status() == 204
    expect first.get("/groups").status() == 401 and second.get("/groups").status() == 200

    change =
      json.object().put("old_password", password_of("ann")).put("new_password", "quartz twin")
    third = as_user("ann").with_login(second.post("/password", change.finish()))
    expect second.get("/groups").status() == 401 and third.get("/groups").status() == 200

    expect admin.delete("/members/{id}").status() == 204
    expect third.get("/groups").status() == 401
  })
}
