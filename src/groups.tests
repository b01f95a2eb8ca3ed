// Research groups and their members, on the real server.
import server/scenarios { anonymous }
import server/test_db
import ./lab { Person, add_person, credentials, log_in, password_of }
import ./main { with_server }

with main

test "the admin logs in and adds a group" {
  with_server(() => {
    expect anonymous().post("/login", credentials("admin", "a wrong guess")).status() == 401
    expect anonymous().put("/groups/oxides", "").status() == 401

    admin = log_in("admin")
    for _ in 0..2 { expect admin.put("/groups/oxides", "").status() == 204 }
    expect admin.put("/groups/Oxides", "").status() == 404
    expect test_db.rows("select name from research_group").size == 1
  })
}

test "a group's name has up to 100 letters" {
  with_server(() => {
    admin = log_in("admin")
    expect admin.put("/groups/{"a".repeat(100)}", "").status() == 204
    expect admin.put("/groups/{"a".repeat(101)}", "").status() == 404
  })
}

test "only the admin manages accounts and memberships" {
  with_server(() => {
    admin = log_in("admin")
    Person { id, client: ann } = add_person(admin, "ann", ["oxides"])
    expect admin.put("/groups/proteins", "").status() == 204

    expect ann.put("/groups/proteins/members/{id}", "").status() == 403
    expect ann.delete("/groups/oxides/members/{id}").status() == 403
    expect ann.put("/groups/mine", "").status() == 403
    expect ann.post("/members", credentials("bo", password_of("bo"))).status() == 403
    expect ann.get("/members").status() == 403 and ann.delete("/members/{id}").status() == 403
    expect ann.get("/groups").json_at("items")
      == `[{"name":"oxides","is_mine":true},{"name":"proteins","is_mine":false}]`

    expect admin.post("/members", credentials("Ann", password_of("bo"))).status() == 409
    expect admin.put("/groups/missing/members/{id}", "").status() == 404
    expect admin.put("/groups/oxides/members/missing", "").status() == 404
    expect admin.get("/members").json_at("items.1.groups") == `["oxides"]`

    expect admin.delete("/groups/oxides/members/{id}").status() == 204
    expect ann.get("/groups").json_at("items.0.is_mine") == "false"
  })
}
