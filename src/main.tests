// These tests run the real server beside an empty database, on a simulated network and clock.
import json
import keys { FakeKeys }
import tasks
import server/access_test { Customer }
import server/db { Schema }
import server/scenarios {
  Reply, TestClient, anonymous, as_user, becomes_true, day, kill, move_clock, start, wait,
}
import server/test_db
import server/two_worlds

with scenarios

// The test database accepts any client, so its password is empty.
with Keys, KeyChecks = FakeKeys.with_keys([("DATABASE_URL", "".bytes)])

fn password_of(name: Str) -> Text { "the secret of {name}" }

fn with_server(scene: fn()) {
  admin_settings: List<Text> = ["ADMIN_NAME=admin", "ADMIN_PASSWORD={password_of("admin")}"]
  test_db.run(main, database.Migrations.steps, settings: admin_settings, scene)
}

fn credentials(name: Str, password: Str) -> Text {
  json.object().put("name", name).put("password", password).finish()
}

fn log_in(name: Str) -> TestClient {
  as_user(name).with_login(anonymous().post("/login", credentials(name, password_of(name))))
}

fn change_password(client: TestClient, from: Str, to: Str) -> Reply {
  client.post("/password", json.object().put("old_password", from).put("new_password", to).finish())
}

data Person { id: Text, client: TestClient }

// Adds an account in each of `group_names`, and any of those groups that's missing.
fn add_person(admin: TestClient, name: Str, group_names: [Str]) -> Person {
  id = admin.post("/members", credentials(name, password_of(name))).text_at("id")
  for group in group_names {
    expect admin.put("/groups/{group}", "").status() == 204
    expect admin.put("/groups/{group}/members/{id}", "").status() == 204
  }

  Person { id, client: log_in(name) }
}

// ## Accounts and groups

test "the admin logs in and adds a group" {
  with_server(() => {
    expect anonymous().post("/login", credentials("admin", "a wrong guess")).status() == 401
    expect anonymous().put("/groups/oxides", "").status() == 401

    admin = log_in("admin")
    for _ in 0..2 { expect admin.put("/groups/oxides", "").status() == 204 }
    expect admin.put("/groups/Oxides", "").status() == 404
    expect test_db.rows("select name from research_group").size == 1
  })
}

test "only the admin manages accounts and memberships" {
  with_server(() => {
    admin = log_in("admin")
    Person { id, client: ann } = add_person(admin, "ann", ["oxides"])
    expect admin.put("/groups/proteins", "").status() == 204

    expect ann.put("/groups/proteins/members/{id}", "").status() == 403
    expect ann.delete("/groups/oxides/members/{id}").status() == 403
    expect ann.put("/groups/mine", "").status() == 403
    expect ann.post("/members", credentials("bo", password_of("bo"))).status() == 403
    expect ann.get("/members").status() == 403 and ann.delete("/members/{id}").status() == 403
    expect ann.get("/groups").json_at("items")
      == `[{"name":"oxides","is_mine":true},{"name":"proteins","is_mine":false}]`

    expect admin.post("/members", credentials("Ann", password_of("bo"))).status() == 409
    expect admin.put("/groups/missing/members/{id}", "").status() == 404
    expect admin.put("/groups/oxides/members/missing", "").status() == 404
    expect admin.get("/members").json_at("items.1.groups") == `["oxides"]`

    expect admin.delete("/groups/oxides/members/{id}").status() == 204
    expect ann.get("/groups").json_at("items.0.is_mine") == "false"
  })
}

test "a session ends with a logout, a new password or the account's removal" {
  with_server(() => {
    admin = log_in("admin")
    Person { id, client: first } = add_person(admin, "ann", ["oxides"])
    second = log_in("ann")
    expect first.post("/logout", "").status() == 204
    expect first.get("/groups").status() == 401 and second.get("/groups").status() == 200

    third = as_user("ann").with_login(change_password(second, password_of("ann"), "quartz twin"))
    expect second.get("/groups").status() == 401 and third.get("/groups").status() == 200

    expect admin.delete("/members/{id}").status() == 204
    expect third.get("/groups").status() == 401
  })
}

// ## Uploads

// Ann is in the group "oxides", and Bo is in "proteins".
data Lab { admin: TestClient, ann: TestClient, ann_id: Text, bo: TestClient }

fn set_up_lab() -> Lab {
  admin = log_in("admin")
  (ann, bo) = (add_person(admin, "ann", ["oxides"]), add_person(admin, "bo", ["proteins"]))
  Lab { admin, ann: ann.client, ann_id: ann.id, bo: bo.client }
}

type Numbers = [F64; 6]

const parameter_names: [Str] = ["a", "b", "c", "alpha", "beta", "gamma"]
const quartz: Numbers = [4.9134, 4.9134, 5.4052, 90.0, 90.0, 120.0]
const lysozyme: Numbers = [79.1, 79.1, 37.9, 90.0, 90.0, 90.0]

fn upload(
  client: TestClient,
  group: Str,
  sample: Str,
  numbers: Numbers,
  embargo_until: Str = "2030-01-01",
) -> Reply {
  var body =
    json.object().put("group", group).put("sample", sample).put("embargo_until", embargo_until)
  for at, name in parameter_names { body = body.put(name, numbers[at]) }
  client.post("/cells", body.finish())
}

fn numbers_in(reply: Reply) -> Numbers {
  var numbers = [0.0; 6]
  for at, name in parameter_names {
    numbers[at] = reply.json_at("cell.{name}").to_float() else panic("{name} isn't a number")
  }

  numbers
}

test "a cell is stored in its reduced form, and only its group can fetch it" {
  with_server(() => {
    Lab { admin, ann, ann_id, bo } = set_up_lab()
    reply = upload(ann, "oxides", "quartz 1", [5.4052, 4.9134, 4.9134, 60.0, 90.0, 90.0])
    expect reply.status() == 201 and numbers_in(reply) == quartz
    expect reply.json_at("cell.volume") == "113.007"
      and reply.text_at("cell.lattice") == "hexagonal_p"
    expect reply.text_at("cell.group") == "oxides" and reply.text_at("cell.sample") == "quartz 1"
    expect reply.text_at("cell.embargo_until") == "2030-01-01"
    expect reply.json_at("cell.published_at") == "null"

    path = "/cells/{reply.text_at("cell.id")}"
    expect ann.get(path).body == reply.json_at("cell")
    expect bo.get(path).status() == 404 and admin.get(path).status() == 404
    expect anonymous().get(path).status() == 401

    expect admin.delete("/groups/oxides/members/{ann_id}").status() == 204
    expect ann.get(path).status() == 404
    expect upload(ann, "oxides", "quartz 2", quartz).status() == 403
  })
}

test "a reduced cell from a reply is unchanged when it's uploaded again" {
  with_server(() => {
    ann = set_up_lab().ann
    for numbers in [
      [7.1, 19.3, 23.8, 31.7, 44.2, 58.9],
      [4100.3, 4900.7, 4999.9, 55.5, 58.1, 61.3],
    ] {
      reduced = numbers_in(upload(ann, "oxides", "first", numbers))
      expect reduced != numbers and numbers_in(upload(ann, "oxides", "again", reduced)) == reduced
    }
  })
}

test "a bad upload is refused, and stores nothing" {
  with_server(() => {
    ann = set_up_lab().ann
    expect upload(anonymous(), "oxides", "x", quartz).status() == 401
    for group in ["proteins", "missing"] { expect upload(ann, group, "x", quartz).status() == 403 }
    for sample in ["", " ", "x".repeat(201), "a\u{0}b"] {
      expect upload(ann, "oxides", sample, quartz).status() == 400
    }

    for date in ["soon", "2027-02-30", "0000-01-01", "10000-01-01"] {
      expect upload(ann, "oxides", "x", quartz, date).status() == 400
    }

    for numbers in [
      [0.99, 5.0, 5.0, 90.0, 90.0, 90.0],
      [5.0, 5.0, 5000.1, 90.0, 90.0, 90.0],
      [5.0, F64.infinity(), 5.0, 90.0, 90.0, 90.0],
      [5.0, 5.0, 5.0, 1e-300, 90.0, 90.0],
      [5.0, 5.0, 5.0, 90.0, 180.0, 90.0],
      [5.0, 5.0, 5.0, 119.99, 120.0, 120.0],
      [1003.3, 707.7, 831.1, 30.0, 40.0, 70.0],
    ] {
      expect upload(ann, "oxides", "x", numbers).status() == 400
    }

    expect test_db.rows("select id from cell").is_empty()
  })
}

test "a retried upload is stored once, even if a reply is lost" {
  with_server(() => {
    ann = set_up_lab().ann.with_header("idempotency-key", "k")
    _ = simulate(only: [:lost_reply], () => upload(ann, "oxides", "quartz", quartz))
    expect upload(ann, "oxides", "quartz", quartz).status() == 201
    expect test_db.rows("select id from cell").size == 1
  })
}

// ## Matches

fn matches_path(numbers: Numbers) -> Text {
  "/matches?{List.filled_by(6, at => "{parameter_names[at]}={numbers[at]}").join("&")}"
}

// Follows a list through all of its pages, and joins the names of its samples.
fn samples_at(client: TestClient, path: Str) -> Text {
  var names = List<Text>(), after = ""
  loop {
    reply = client.get("{path}&after={after}")
    expect reply.status() == 200
    for at in 0..reply.int_at("items.size") { names.push(reply.text_at("items.{at}.sample")) }
    if not reply.body.contains(`"next":`) { return names.join(" ") }
    after = reply.text_at("next")
  }
}

test "a match is found in any setting, within the tolerance given, and nearest first" {
  with_server(() => {
    Lab { ann, bo, .. } = set_up_lab()
    _ = upload(ann, "oxides", "warm", [4.9634, 4.9634, 5.4552, 90.0, 90.0, 120.0])
    _ = upload(ann, "oxides", "cold", [4.8634, 4.8634, 5.3552001, 90.0, 90.0, 120.0])
    _ = upload(ann, "oxides", "skewed", [4.91, 4.92, 5.4052, 89.9, 89.8, 60.1])
    _ = upload(ann, "oxides", "exact", quartz)
    _ = upload(ann, "oxides", "square", [4.9134, 4.9134, 5.4053, 90.0, 90.0, 90.0])
    _ = upload(ann, "oxides", "far", [4.9134, 4.9134, 5.6, 90.0, 90.0, 120.0])

    path = matches_path([5.4052, 4.9134, 4.9134, 60.0, 90.0, 90.0])
    expect ann.get(path).json_at("reduced")
      == `{"a":4.9134,"b":4.9134,"c":5.4052,"alpha":90,"beta":90,"gamma":120}`
    expect samples_at(ann, path) == "exact skewed cold warm"
    expect samples_at(ann, "{path}&length_tolerance=0&angle_tolerance=0") == "exact"
    expect samples_at(ann, "{path}&length_tolerance=0.049") == "exact skewed"
    expect samples_at(ann, "{path}&length_tolerance=0.2&angle_tolerance=0.1")
      == "exact cold warm far"
    expect samples_at(ann, "{path}&length_tolerance=5000&angle_tolerance=180&limit=2")
      == "exact square skewed cold warm far"
    expect samples_at(bo, "{path}&length_tolerance=5000&angle_tolerance=180") == ""

    hidden_id = ann.get(path).text_at("items.0.id")
    for bad in ["length_tolerance=-1", "angle_tolerance=NaN", "after=x", "after={hidden_id}"] {
      expect bo.get("{path}&{bad}").status() == 400
    }

    expect ann.get("/matches?a=5").status() == 400 and anonymous().get(path).status() == 401
  })
}

test "pages of matches skip and repeat nothing, among ties and long runs that don't match" {
  with_server(() => {
    ann = set_up_lab().ann
    for n in 0..30 {
      alpha = if n % 10 < 8 { 100.0 } else { 90.0 }
      _ = upload(ann, "oxides", "{n}", [5.0, 6.0, 7.0 + F64(n / 10) / 100.0, alpha, 90.0, 90.0])
    }

    path = matches_path([5.0, 6.0, 7.0, 90.0, 90.0, 90.0])
    whole = samples_at(ann, path)
    expect whole.split(' ').filter_map(name => name.to_int()).sorted() == [8, 9, 18, 19, 28, 29]
    for limit in 1..=6 { expect samples_at(ann, "{path}&limit={limit}") == whole }
    expect not ann.get("{path}&limit=6").body.contains(`"next":`)
  })
}

// ## New cells

fn is_new(reply: Reply) -> Bool {
  expect reply.status() == 201
  reply.json_at("is_new") == "true"
}

test "a cell is new unless its own group can see a match" {
  with_server(() => {
    Lab { admin, ann, ann_id, bo } = set_up_lab()
    expect is_new(upload(bo, "proteins", "first", lysozyme))
    expect not is_new(upload(bo, "proteins", "near", [37.95, 79.1, 79.1, 90.5, 90.0, 90.0]))
    expect is_new(upload(bo, "proteins", "longer", [38.01, 79.1, 79.1, 90.0, 90.0, 90.0]))
    expect is_new(upload(bo, "proteins", "leaning", [37.9, 79.1, 79.1, 91.01, 90.0, 90.0]))
    expect is_new(upload(ann, "oxides", "stray", lysozyme))

    // Someone in two groups sees the cells of both, but an upload is judged for its own group.
    expect is_new(upload(bo, "proteins", "sand", quartz))
    expect admin.put("/groups/proteins/members/{ann_id}", "").status() == 204
    expect samples_at(ann, matches_path(quartz)) == "sand"
    expect is_new(upload(ann, "oxides", "quartz", quartz))
  })
}

test "when several people upload one cell at once, it's new once for each group" {
  with_server(() => {
    Lab { admin, ann, bo, .. } = set_up_lab()
    cy = add_person(admin, "cy", ["oxides"]).client
    senders = [(ann, "oxides"), (cy, "oxides"), (ann, "oxides"), (bo, "proteins"), (bo, "proteins")]
    were_new = tasks.map_index(5, at => is_new(upload(senders[at].0, senders[at].1, "x", quartz)))
    expect were_new[..3].count(it => it) == 1 and were_new[3..].count(it => it) == 1
  })
}

// ## Browsing

fn filtered(path: Str, filter: Str) -> Text { "{path}?filter={filter.percent_encode()}" }

test "cells are sorted, filtered, counted and paged, without another group's" {
  with_server(() => {
    Lab { admin, ann, ann_id, bo } = set_up_lab()
    expect admin.put("/groups/metals", "").status() == 204
    expect admin.put("/groups/metals/members/{ann_id}", "").status() == 204
    _ = upload(ann, "oxides", "quartz", quartz, "2029-01-01")
    _ = upload(bo, "proteins", "lysozyme", lysozyme)
    wait(1s)
    _ = upload(ann, "metals", "silicon", [3.8403, 3.8403, 3.8403, 60.0, 60.0, 60.0], "2031-01-01")
    wait(1s)
    _ = upload(ann, "oxides", "rutile", [4.594, 4.594, 2.959, 90.0, 90.0, 90.0], "2028-01-01")

    for (sort, expected) in [
      ("", "rutile silicon quartz"),
      ("uploaded_at", "quartz silicon rutile"),
      ("embargo_until", "rutile quartz silicon"),
      ("group,sample", "silicon quartz rutile"),
      ("-volume", "quartz rutile silicon"),
      ("-lattice", "rutile quartz silicon"),
    ] {
      for limit in [1, 100] {
        expect samples_at(ann, "/cells?sort={sort}&limit={limit}") == expected
      }
    }

    for (filter, expected) in [
      (`group = "oxides"`, "rutile quartz"),
      (`group != "oxides" or sample contains "LYS"`, "silicon"),
      (`lattice starts_with "tetragonal"`, "rutile"),
      ("volume > 50 and a = 4.9134", "quartz"),
      ("uploaded_at >= 2027-03-01 and embargo_until < 2030-01-01", "rutile quartz"),
      ("true or published_at = null", "rutile silicon quartz"),
      (`group = "proteins"`, ""),
    ] {
      expect samples_at(ann, filtered("/cells", filter)) == expected
      expect ann.get(filtered("/cells/count", filter)).int_at("count") == expected.words().count()
    }

    expect samples_at(bo, "/cells?limit=1") == "lysozyme"
    expect bo.get("/cells/count").int_at("count") == 1
    expect admin.get("/cells/count").int_at("count") == 0
    for bad in ["volume >", "color = 1", `volume = "big"`] {
      expect ann.get(filtered("/cells", bad)).status() == 400
    }

    expect ann.get("/cells?sort=color").status() == 400
      and anonymous().get("/cells").status() == 401
  })
}

// ## Publishing
// The clock starts on 2027-03-01, just after 09:00 UTC.

test "a cell is published by the first daily pass after its embargo date, and not before" {
  with_server(() => {
    Lab { ann, bo, .. } = set_up_lab()
    _ = upload(ann, "oxides", "past", [5.0, 5.0, 5.0, 90.0, 90.0, 90.0], "0001-01-01")
    id = upload(ann, "oxides", "today", quartz, "2027-03-01").text_at("cell.id")
    _ = upload(ann, "oxides", "tomorrow", lysozyme, "2027-03-02")
    _ = upload(ann, "oxides", "never", quartz, "9999-12-31")

    wait(14h + 50m)
    expect samples_at(bo, "/cells?sort=sample") == ""
    wait(20m)
    expect samples_at(bo, "/cells?sort=sample") == "past today"
    expect samples_at(bo, matches_path(quartz)) == "today"
    published_at = bo.get("/cells/{id}").text_at("published_at")
    expect published_at.starts_with("2027-03-02T00:")
    expect not is_new(upload(bo, "proteins", "sand", quartz))

    wait(23h + 40m)
    expect samples_at(bo, matches_path(lysozyme)) == ""
    wait(20m)
    expect samples_at(bo, matches_path(lysozyme)) == "tomorrow"
    expect bo.get("/cells/{id}").text_at("published_at") == published_at
    expect anonymous().get("/cells/{id}").status() == 401
  })
}

test "a pass that was missed is made when the server starts again" {
  with_server(() => {
    Lab { ann, bo, .. } = set_up_lab()
    _ = upload(ann, "oxides", "due", quartz, "2027-03-05")
    _ = upload(ann, "oxides", "waiting", quartz, "2027-03-06")
    kill()
    wait(day * 5)
    start([])
    expect becomes_true(1m, () => samples_at(bo, "/cells?sort=sample") == "due")
  })
}

// ## Keys

fn add_key(maker: TestClient, password: Str) -> Reply {
  maker.post(
    "/keys",
    json.object().put("label", "{maker.name}'s D8").put("password", password).finish(),
  )
}

fn script_with(key: Reply) -> TestClient {
  as_user("script").with_header("authorization", "Bearer {key.text_at("key")}")
}

test "a key uploads for its maker's group, and does nothing else" {
  with_server(() => {
    Lab { admin, ann, .. } = set_up_lab()
    expect add_key(ann, "a wrong guess").status() == 403
    script = script_with(add_key(ann, password_of("ann")))
    id = upload(script, "oxides", "quartz", quartz).text_at("cell.id")
    expect samples_at(ann, "/cells?sort=") == "quartz"

    expect upload(script, "proteins", "quartz", quartz).status() == 403
    for path in [
      "/cells",
      "/cells/count",
      "/cells/{id}",
      matches_path(quartz),
      "/keys",
      "/groups",
    ] {
      expect script.get(path).status() == 401
    }

    expect add_key(script, password_of("ann")).status() == 401
    expect script_with(add_key(admin, password_of("admin"))).put("/groups/x", "").status() == 401
  })
}

test "a key stops when it's revoked, or its maker leaves the group or the lab" {
  with_server(() => {
    Lab { admin, ann, ann_id, bo } = set_up_lab()
    (first, second) = (add_key(ann, password_of("ann")), add_key(ann, password_of("ann")))
    expect ann.get("/keys").int_at("items.size") == 2 and bo.get("/keys").int_at("items.size") == 0
    expect not ann.get("/keys").contains(first.text_at("key"))

    expect bo.delete("/keys/{first.text_at("id")}").status() == 404
    expect ann.delete("/keys/{first.text_at("id")}").status() == 204
    expect upload(script_with(first), "oxides", "x", quartz).status() == 401
    expect upload(script_with(second), "oxides", "x", quartz).status() == 201

    expect admin.delete("/groups/oxides/members/{ann_id}").status() == 204
    expect upload(script_with(second), "oxides", "x", quartz).status() == 403
    expect admin.delete("/members/{ann_id}").status() == 204
    expect upload(script_with(second), "oxides", "x", quartz).status() == 401
    expect test_db.rows("select id from cell").size == 1
  })
}

test "a key ends for good when its maker changes their password, and other people's keys don't" {
  with_server(() => {
    Lab { ann, bo, .. } = set_up_lab()
    (first, second) = (password_of("ann"), "quartz twin")
    anns_script = script_with(add_key(ann, first))
    bos_script = script_with(add_key(bo, password_of("bo")))
    expect change_password(ann, "a wrong guess", second).status() == 403
    expect upload(anns_script, "oxides", "x", quartz).status() == 201

    renewed = as_user("ann").with_login(change_password(ann, first, second))
    expect upload(anns_script, "oxides", "x", quartz).status() == 401
    expect upload(bos_script, "proteins", "x", quartz).status() == 201
    expect upload(script_with(add_key(renewed, second)), "oxides", "x", quartz).status() == 201

    expect change_password(renewed, second, first).status() == 200
    expect upload(anns_script, "oxides", "x", quartz).status() == 401
    expect test_db.rows("select id from cell").size == 3
  })
}

// ## Keeping groups apart

// The one exception is that the admin can put anyone in a group, even the admin.
test "nothing that Bo is sent depends on whether Ann has an unpublished cell" {
  set_time_limit(5m)
  two_worlds.run(
    with_server,
    worlds => {
      Lab { admin, ann, bo, .. } = set_up_lab()
      _ = upload(ann, "oxides", "published", lysozyme, "2027-01-01")
      move_clock(16h)
      expect becomes_true(1m, () => samples_at(bo, "/cells?sort=") == "published")
      _ = worlds.secretly(
        owner: ann,
        outsiders: [bo, admin, anonymous()],
        () => upload(ann, "oxides", "secret", quartz),
      )

      _ = upload(bo, "proteins", "sand", [4.92, 4.92, 5.41, 90.0, 90.0, 120.0])
      _ = upload(bo, "proteins", "more sand", quartz)
      worlds.also_get([
        "{matches_path(quartz)}&limit=1",
        "{matches_path(quartz)}&limit=2",
        "{matches_path(lysozyme)}&length_tolerance=5000&angle_tolerance=180",
        "/cells?sort=volume&limit=3",
        filtered("/cells", `sample = "secret"`),
        filtered("/cells/count", `group = "oxides" and published_at = null`),
      ])
    },
    except: ["PUT /groups/:group/members/:member"],
  )
}

fn set_up_group(name: Str) -> Customer {
  admin = log_in("admin")
  group = name.lower_ascii()
  member = add_person(admin, name, [group]).client
  spare = add_person(admin, "{name}-spare", [group])
  script = script_with(add_key(member, password_of(name)))
  _ = upload(member, group, "{name}'s quartz", quartz)
  _ = upload(script, group, "{name}'s sand", quartz)
  _ = member.get(filtered("/cells/count", "volume > 1"))
  for path in [
    "{filtered("/cells", "volume > 1")}&sort=volume&limit=1",
    "{matches_path(quartz)}&limit=1",
  ] {
    _ = member.get("{path}&after={member.get(path).text_at("next")}")
  }

  Customer {
    people: [member, spare.client, script],
    staff: [admin],
    staff_only: ["/members/*", "/groups/:group/*"],
    leavers: [
      (spare.client, admin.new_request("DELETE", "/groups/{group}/members/{spare.id}", "")),
    ],
  }
}

// This finds each route by itself, including any that's added later.
test "no route lets one group see or change another's data" {
  set_time_limit(5m)
  access_test.run(with_server, set_up_group, [
    :shared("GET /groups"),  // The names of groups aren't secret.
  ])
}
