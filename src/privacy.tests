// Tries every route for a way to learn of another group's unpublished cells, or to change them.
import server/access_test { Customer }
import server/scenarios { anonymous, becomes_true, move_clock }
import server/two_worlds
import ./lab {
  Lab, add_key, add_person, filtered, log_in, lysozyme, matches_path, password_of, quartz,
  samples_at, script_with, set_up_lab, upload,
}
import ./main { with_server }

with main

// The one exception is that the admin can put anyone in a group, even the admin.
test "nothing that Bo is sent depends on whether Ann has an unpublished cell" {
  set_time_limit(5m)
  two_worlds.run(
    with_server,
    worlds => {
      Lab { admin, ann, bo, .. } = set_up_lab()
      _ = upload(ann, "oxides", "published", lysozyme, "2027-01-01")
      move_clock(16h)
      expect becomes_true(1m, () => samples_at(bo, "/cells?sort=") == "published")
      _ = worlds.secretly(
        owner: ann,
        outsiders: [bo, admin, anonymous()],
        () => upload(ann, "oxides", "secret", quartz),
      )

      _ = upload(bo, "proteins", "sand", [4.92, 4.92, 5.41, 90.0, 90.0, 120.0])
      _ = upload(bo, "proteins", "more sand", quartz)
      worlds.also_get([
        "{matches_path(quartz)}&limit=1",
        "{matches_path(quartz)}&limit=2",
        "{matches_path(lysozyme)}&length_tolerance=5000&angle_tolerance=180",
        "/cells?sort=volume&limit=3",
        filtered("/cells", `sample = "secret"`),
        filtered("/cells/count", `group = "oxides" and published_at = null`),
      ])
    },
    except: ["PUT /groups/:group/members/:member"],
  )
}

fn set_up_group(name: Str) -> Customer {
  admin = log_in("admin")
  group = name.lower_ascii()
  member = add_person(admin, name, [group]).client
  spare = add_person(admin, "{name}-spare", [group])
  script = script_with(add_key(member, password_of(name)))
  _ = upload(member, group, "{name}'s quartz", quartz)
  _ = upload(script, group, "{name}'s sand", quartz)
  _ = member.get(filtered("/cells/count", "volume > 1"))
  for path in [
    "{filtered("/cells", "volume > 1")}&sort=volume&limit=1",
    "{matches_path(quartz)}&limit=1",
  ] {
    _ = member.get("{path}&after={member.get(path).text_at("next")}")
  }

  Customer {
    people: [member, spare.client, script],
    staff: [admin],
    staff_only: ["/members/*", "/groups/:group/*"],
    leavers: [
      (spare.client, admin.new_request("DELETE", "/groups/{group}/members/{spare.id}", "")),
    ],
  }
}

// This finds each route by itself, including any that's added later.
test "no route lets one group see or change another's data" {
  set_time_limit(5m)
  access_test.run(with_server, set_up_group, [
    :shared("GET /groups"),  // The names of groups aren't secret.
  ])
}
