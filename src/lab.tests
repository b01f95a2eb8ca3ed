// Sets up people and makes their requests, for the tests that run the server.
import json
import server/scenarios { Reply, TestClient, anonymous, as_user }
import ./samples { Numbers }

// ## People

pub fn password_of(name: Str) -> Text { "the secret of {name}" }

pub fn credentials(name: Str, password: Str) -> Text {
  json.object().put("name", name).put("password", password).finish()
}

pub fn log_in(name: Str) -> TestClient {
  as_user(name).with_login(anonymous().post("/login", credentials(name, password_of(name))))
}

pub fn change_password(client: TestClient, from: Str, to: Str) -> Reply {
  client.post("/password", json.object().put("old_password", from).put("new_password", to).finish())
}

pub data Person { id: Text, client: TestClient }

// Adds an account in each of `group_names`, and any of those groups that's missing.
pub fn add_person(admin: TestClient, name: Str, group_names: [Str]) -> Person {
  id = admin.post("/members", credentials(name, password_of(name))).text_at("id")
  for group in group_names {
    expect admin.put("/groups/{group}", "").status() == 204
    expect admin.put("/groups/{group}/members/{id}", "").status() == 204
  }

  Person { id, client: log_in(name) }
}

// Ann is in the group "oxides", and Bo is in "proteins".
pub data Lab { admin: TestClient, ann: TestClient, ann_id: Text, bo: TestClient }

pub fn set_up_lab() -> Lab {
  admin = log_in("admin")
  (ann, bo) = (add_person(admin, "ann", ["oxides"]), add_person(admin, "bo", ["proteins"]))
  Lab { admin, ann: ann.client, ann_id: ann.id, bo: bo.client }
}

pub fn add_key(maker: TestClient, password: Str) -> Reply {
  maker.post(
    "/keys",
    json.object().put("label", "{maker.name}'s D8").put("password", password).finish(),
  )
}

pub fn script_with(key: Reply, name: Str = "script") -> TestClient {
  as_user(name).with_header("authorization", "Bearer {key.text_at("key")}")
}

// ## Cells

pub const number_names: [Str] = ["a", "b", "c", "alpha", "beta", "gamma"]
pub const quartz: Numbers = [4.9134, 4.9134, 5.4052, 90.0, 90.0, 120.0]
pub const calcite: Numbers = [4.989, 4.989, 17.062, 90.0, 90.0, 120.0]
pub const lysozyme: Numbers = [79.1, 79.1, 37.9, 90.0, 90.0, 90.0]

pub fn cube(a: F64) -> Numbers { [a, a, a, 90.0, 90.0, 90.0] }
pub fn box(a: F64, b: F64, c: F64) -> Numbers { [a, b, c, 90.0, 90.0, 90.0] }
pub fn rhombohedron(a: F64, angle: F64) -> Numbers { [a, a, a, angle, angle, angle] }
pub fn hexagonal(a: F64, c: F64, gamma: F64) -> Numbers { [a, a, c, 90.0, 90.0, gamma] }

pub fn upload(
  client: TestClient,
  group: Str,
  sample: Str,
  numbers: Numbers,
  embargo_until: Str = "2030-01-01",
  centring: Str? = none,
) -> Reply {
  var body =
    json.object().put("group", group).put("sample", sample).put("embargo_until", embargo_until)
  for at, name in number_names { body = body.put(name, numbers[at]) }
  if centring is some(letter) { body = body.put("centring", letter) }
  client.post("/cells", body.finish())
}

// Uploads for "oxides", where only the cell matters.
pub fn send(
  client: TestClient,
  numbers: Numbers,
  centring: Str? = none,
  sample: Str = "x",
) -> Reply {
  upload(client, "oxides", sample, numbers, centring: centring)
}

pub fn numbers_in(reply: Reply, field: Str = "cell") -> Numbers {
  var numbers = [0.0; 6]
  for at, name in number_names {
    numbers[at] = reply.json_at("{field}.{name}").to_float() else panic("{name} isn't a number")
  }

  numbers
}

// A cell's six numbers and its centring, as in "5.431 5.431 5.431 90 90 90 F".
pub fn cell_at(reply: Reply, field: Str) -> Text {
  numbers = number_names.map(name => reply.json_at("{field}.{name}"))
  "{numbers.join(" ")} {reply.text_at("{field}.centring")}"
}

pub fn type_and_volume(reply: Reply) -> Text {
  "{reply.text_at("cell.lattice")} {reply.json_at("cell.volume")}"
}

pub fn conventional_of(reply: Reply) -> Text { cell_at(reply, "cell.conventional") }

// An upload's reply has its answer both beside the cell and in it.
pub fn is_new(reply: Reply) -> Bool {
  expect reply.status() == 201 and reply.json_at("cell.is_new") == reply.json_at("is_new")
  reply.json_at("is_new") == "true"
}

pub fn matches_path(numbers: Numbers, centring: Str? = none) -> Text {
  var query = List.filled_by(6, at => "{number_names[at]}={numbers[at]}")
  if centring is some(letter) { query.push("centring={letter}") }
  "/matches?{query.join("&")}"
}

pub fn filtered(path: Str, filter: Str) -> Text { "{path}?filter={filter.percent_encode()}" }

pub fn count_of(client: TestClient, filter: Str) -> Int {
  client.get(filtered("/cells/count", filter)).int_at("count")
}

// Follows a list through all of its pages, and joins the names of its samples.
pub fn samples_at(client: TestClient, path: Str) -> Text {
  var names = List<Text>(), after = ""
  loop {
    reply = client.get("{path}&after={after}")
    expect reply.status() == 200
    for at in 0..reply.int_at("items.size") { names.push(reply.text_at("items.{at}.sample")) }
    if not reply.body.contains(`"next":`) { return names.join(" ") }
    after = reply.text_at("next")
  }
}
