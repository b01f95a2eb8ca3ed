// Keys for scripts, on the real server.
import server/scenarios { as_user }
import server/test_db
import ./lab {
  Lab, change_password, matches_path, password_of, quartz, samples_at, script_with, set_up_lab,
  upload,
}
import ./main { with_server }

with main

test "a key uploads for its maker's group, and does nothing else" {
  with_server(() => {
    Lab { admin, ann, .. } = set_up_lab()
    expect lab.add_key(ann, "a wrong guess").status() == 403
    script = script_with(lab.add_key(ann, password_of("ann")))
    id = upload(script, "oxides", "quartz", quartz).text_at("cell.id")
    expect samples_at(ann, "/cells?sort=") == "quartz"

    expect upload(script, "proteins", "quartz", quartz).status() == 403
    for path in [
      "/cells",
      "/cells/count",
      "/cells/{id}",
      matches_path(quartz),
      "/keys",
      "/groups",
    ] {
      expect script.get(path).status() == 401
    }

    expect lab.add_key(script, password_of("ann")).status() == 401
    expect script_with(lab.add_key(admin, password_of("admin"))).put("/groups/x", "").status()
      == 401
  })
}

test "a key stops when it's revoked, or its maker leaves the group or the lab" {
  with_server(() => {
    Lab { admin, ann, ann_id, bo } = set_up_lab()
    (first, second) = (lab.add_key(ann, password_of("ann")), lab.add_key(ann, password_of("ann")))
    expect ann.get("/keys").int_at("items.size") == 2 and bo.get("/keys").int_at("items.size") == 0
    expect not ann.get("/keys").contains(first.text_at("key"))

    expect bo.delete("/keys/{first.text_at("id")}").status() == 404
    expect ann.delete("/keys/{first.text_at("id")}").status() == 204
    expect upload(script_with(first), "oxides", "x", quartz).status() == 401
    expect upload(script_with(second), "oxides", "x", quartz).status() == 201

    expect admin.delete("/groups/oxides/members/{ann_id}").status() == 204
    expect upload(script_with(second), "oxides", "x", quartz).status() == 403
    expect admin.delete("/members/{ann_id}").status() == 204
    expect upload(script_with(second), "oxides", "x", quartz).status() == 401
    expect test_db.rows("select id from cell").size == 1
  })
}

test "a key ends for good when its maker changes their password, and other people's keys don't" {
  with_server(() => {
    Lab { ann, bo, .. } = set_up_lab()
    (first, second) = (password_of("ann"), "quartz twin")
    anns_script = script_with(lab.add_key(ann, first))
    bos_script = script_with(lab.add_key(bo, password_of("bo")))
    expect change_password(ann, "a wrong guess", second).status() == 403
    expect upload(anns_script, "oxides", "x", quartz).status() == 201

    renewed = as_user("ann").with_login(change_password(ann, first, second))
    expect upload(anns_script, "oxides", "x", quartz).status() == 401
    expect upload(bos_script, "proteins", "x", quartz).status() == 201
    expect upload(script_with(lab.add_key(renewed, second)), "oxides", "x", quartz).status() == 201

    expect change_password(renewed, second, first).status() == 200
    expect upload(anns_script, "oxides", "x", quartz).status() == 401
    expect test_db.rows("select id from cell").size == 3
  })
}
