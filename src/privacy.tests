// Tries every route for a way to learn of another group's unpublished cells, or to change them.
import server/access_test { Customer }
import server/request_search
import server/scenarios { anonymous, becomes_true, move_clock }
import server/two_worlds
import ./cell_rows { CellRow, write_directly }
import ./lab {
  Lab, add_key, add_person, filtered, log_in, lysozyme, matches_path, password_of, quartz,
  samples_at, script_with, set_up_lab, upload,
}
import ./main { with_server }
import ./samples { Numbers }

with main

// The one exception is that the admin can put anyone in a group, even the admin.
test "nothing that Bo is sent depends on whether Ann has an unpublished cell" {
  set_time_limit(5m)
  two_worlds.run(
    with_server,
    worlds => {
      Lab { admin, ann, bo, .. } = set_up_lab()
      _ = upload(ann, "oxides", "published", lysozyme, "2027-02-28")
      move_clock(16h)
      expect becomes_true(1m, () => samples_at(bo, "/cells?sort=") == "published")
      _ = worlds.secretly(
        owner: ann,
        outsiders: [bo, admin, anonymous()],
        () => upload(ann, "oxides", "secret", quartz),
      )

      _ = upload(bo, "proteins", "sand", [4.92, 4.92, 5.41, 90.0, 90.0, 120.0])
      _ = upload(bo, "proteins", "more sand", quartz)
      worlds.also_get([
        "{matches_path(quartz)}&limit=1",
        "{matches_path(quartz)}&limit=2",
        "{matches_path(lysozyme)}&length_tolerance=5000&angle_tolerance=180",
        "{matches_path([4.0, 4.0, 4.5, 90.0, 90.0, 120.0])}&length_percent=100",
        "/cells?sort=volume&limit=3",
        filtered("/cells", `sample = "secret"`),
        filtered("/cells/count", `group = "oxides" and published_at = null`),
      ])
    },
    except: ["PUT /groups/:group/members/:member"],
  )
}

const smallest: Numbers = [3.0, 3.0, 3.0, 60.0, 60.0, 60.0]
const centred_smallest: Numbers = [4.2426, 4.2426, 4.2426, 90.0, 90.0, 90.0]
const largest: Numbers = [90.0, 91.0, 92.0, 80.0, 81.0, 82.0]
const sand: Numbers = [4.92, 4.92, 5.41, 90.0, 90.0, 120.0]

// Each write is tried in two more worlds, so these are left to the test above.
const account_writes: [Str] = [
  "POST /login",
  "POST /logout",
  "POST /password",
  "POST /keys",
  "DELETE /keys/:id",
  "POST /members",
  "DELETE /members/:member",
  "PUT /groups/:group",
]

// The secrets sort before, among and after the other cells, and a daily pass leaves most of them on
// the last day of their embargo.
test "a key, someone in two other groups and someone who has left can't tell of unpublished cells" {
  set_time_limit(5m)
  two_worlds.run(with_server, worlds => {
    admin = log_in("admin")
    ann = add_person(admin, "ann", ["oxides"]).client
    cy = add_person(admin, "cy", ["metals", "proteins"]).client
    dee = add_person(admin, "dee", ["oxides", "proteins"])
    anns_script = script_with(add_key(ann, password_of("ann")))
    dees_script = script_with(add_key(dee.client, password_of("dee")), "dees-script")
    _ = upload(cy, "metals", "open", lysozyme)

    _ = worlds.secretly(owner: ann, outsiders: [cy, dee.client, dees_script], () => {
      _ = upload(ann, "oxides", "a secret", smallest, "2027-03-02")
      _ = upload(ann, "oxides", "centred secret", centred_smallest, "2027-03-02", "F")
      _ = upload(ann, "oxides", "z secret", largest, "9999-12-31")
      _ = upload(ann, "oxides", "secret", sand, "2027-03-02")
      upload(anns_script, "oxides", "secret", quartz, "2027-03-02")
    })

    // This one is new in just one world, which mustn't show once it's published.
    _ = upload(ann, "oxides", "open", largest, "2027-03-01")

    // Dee is still in both groups here, but her key is only told about the one that it names.
    _ = upload(dees_script, "proteins", "open", sand, "2027-03-01")
    expect admin.delete("/groups/oxides/members/{dee.id}").status() == 204
    _ = upload(dees_script, "oxides", "open", quartz)
    move_clock(16h)
    expect becomes_true(1m, () => samples_at(admin, "/cells?sort=sample") == "open open")

    _ = upload(cy, "metals", "open", smallest)
    _ = upload(dee.client, "proteins", "open", smallest)
    worlds.also_get([
      matches_path(centred_smallest, "F"),
      "{matches_path(quartz)}&limit=1",
      "{matches_path(quartz)}&length_tolerance=5000&angle_tolerance=180&limit=4",
      "/cells?sort=sample&limit=1",
      "/cells?sort=-volume&limit=2",
      "/cells?sort=group&limit=4",
      "/cells?sort=is_new&limit=1",
      filtered("/cells/count", "is_new = false"),
      filtered("/cells", `sample contains "secret" or group = "oxides"`),
      filtered("/cells/count", "not published_at >= 2027-01-01"),
    ])
  }, except: account_writes)
}

// Postgres may try a filter on a hidden row before it finds that the row is hidden. So a filter
// that failed on some values would give them away.
test "no filter fails because of a hidden cell's values" {
  with_server(() => {
    Lab { ann, bo, .. } = set_up_lab()
    paths = [
      `sample like "secre\\"`,
      `sample like "%\\"`,
      `"secret x" like sample`,
      `"secret x" contains sample`,
      `"secret x" starts_with sample`,
      "a > volume",
      "volume > 1e308",
      "a < 1e-320",
      "embargo_until > uploaded_at",
      "embargo_until < 2027-03-01T00:00:00-12:00",
      "id = sample",
    ].flat_map(filter => [filtered("/cells", filter), filtered("/cells/count", filter)])
    expect paths.filter(path => bo.get(path).status() != 200) == []
    before = paths.map(path => bo.get(path).body)

    (longest, shortest) =
      ([5000.0, 5000.0, 5000.0, 90.0, 90.0, 90.0], [1.0, 1.0, 1.0, 90.0, 90.0, 90.0])
    expect upload(ann, "oxides", `secret\`, longest, "9999-12-31").status() == 201
    expect upload(ann, "oxides", `%\`, shortest, "2027-02-28").status() == 201

    // Only an earlier build took this date.
    write_directly(
      CellRow {
        sample: "old",
        numbers: shortest,
        volume: 1.0,
        embargo_until: "0001-01-01",
      }.insert()
    )

    expect paths.map(path => bo.get(path).body) == before
  })
}

fn set_up_group(name: Str) -> Customer {
  admin = log_in("admin")
  group = name.lower_ascii()
  member = add_person(admin, name, [group]).client
  spare = add_person(admin, "{name}-spare", [group])
  script = script_with(add_key(member, password_of(name)))
  _ = upload(member, group, "{name}'s quartz", quartz)
  _ = upload(script, group, "{name}'s sand", quartz)
  _ = member.get(filtered("/cells/count", "volume > 1"))
  for path in [
    "{filtered("/cells", "volume > 1")}&sort=volume&limit=1",
    "{matches_path(quartz)}&limit=1",
  ] {
    _ = member.get("{path}&after={member.get(path).text_at("next")}")
  }

  Customer {
    people: [member, spare.client, script],
    staff: [admin],
    staff_only: ["/members/*", "/groups/:group/*"],
    leavers: [
      (spare.client, admin.new_request("DELETE", "/groups/{group}/members/{spare.id}", "")),
    ],
  }
}

// This finds each route by itself, including any that's added later.
test "no route lets one group see or change another's data" {
  set_time_limit(5m)
  access_test.run(with_server, set_up_group, [
    :shared("GET /groups"),  // The names of groups aren't secret.
  ])
}

// Each search takes some seconds, so there are only two.
test "no request breaks a rule of the database, or gets a 500" {
  set_time_limit(5m)
  seed: request_search.Seed = each(0, 1)
  request_search.run(with_server, seed, set_up_group)
}
