// Sessions and admins, on the real server.
import random
import sim
import tasks
import server/scenarios { TestClient, anonymous, as_user, start, wait }
import ./lab {
  Person, add_key, add_person, credentials, password_of, quartz, script_with, set_up_lab, upload,
}
import ./main { with_server }

with main

test "a session ends with a logout, a new password or the account's removal" {
  with_server(() => {
    admin = lab.log_in("admin")
    Person { id, client: first } = add_person(admin, "ann", ["oxides"])
    second = lab.log_in("ann")
    expect first.post("/logout", "").status() == 204
    expect first.get("/groups").status() == 401 and second.get("/groups").status() == 200

    third =
      as_user("ann").with_login(lab.change_password(second, password_of("ann"), "quartz twin"))
    expect second.get("/groups").status() == 401 and third.get("/groups").status() == 200

    expect admin.delete("/members/{id}").status() == 204
    expect third.get("/groups").status() == 401
  })
}

// ## Replacing an admin, by starting with another ADMIN_NAME

fn start_with_admin(name: Str) {
  start(["ADMIN_NAME={name}", "ADMIN_PASSWORD={password_of(name)}"])
}

data Admin { name: Text, id: Text, client: TestClient, script: TestClient }

fn Admin.new(name: Str) -> Admin {
  reply = anonymous().post("/login", credentials(name, password_of(name)))
  client = as_user(name).with_login(reply)
  script = script_with(add_key(client, password_of(name)))
  Admin { name, id: reply.text_at("id"), client, script }
}

fn Admin.remove(self, other: Admin) -> Int { @client.delete("/members/{other.id}").status() }

// The statuses that their session, key and password get. The key's upload is for a missing group.
fn Admin.ways_in(self) -> [Int; 3] {
  [
    @client.get("/members").status(),
    upload(@script, "missing", "x", quartz).status(),
    anonymous().post("/login", credentials(@name, password_of(@name))).status(),
  ]
}

const let_in = [200, 403, 200]
const shut_out = [401, 401, 401]

test "a later admin removes an earlier one for good, and nobody else is affected" {
  with_server(() => {
    ann = set_up_lab().ann
    _ = upload(ann, "oxides", "quartz", quartz)
    first = Admin("admin")
    (members, cells) = (first.client.get("/members"), ann.get("/cells").body)

    start_with_admin("second")
    second = Admin("second")
    expect first.remove(second) == 403 and second.remove(second) == 403
    expect first.ways_in() == let_in
    expect second.remove(first) == 204 and first.ways_in() == shut_out

    for name in ["admin", "Admin"] {
      start(["ADMIN_NAME={name}", "ADMIN_PASSWORD={password_of("admin")}"])
      expect first.ways_in() == shut_out
    }

    start_with_admin("third")
    third = Admin("third")
    expect third.remove(second) == 204 and second.ways_in() == shut_out

    left = third.client.get("/members")
    expect left.int_at("items.size") == 3 and left.text_at("items.2.name") == "third"
    for at in 0..2 {
      expect left.json_at("items.{at}") == members.json_at("items.{at + 1}")
    }

    expect ann.get("/cells").body == cells
  })
}

test "an ADMIN_NAME that a member already has adds no admin, and leaves their password alone" {
  with_server(() => {
    admin = set_up_lab().admin
    start(["ADMIN_NAME=ann", "ADMIN_PASSWORD=this one isn't hers"])
    expect anonymous().post("/login", credentials("ann", "this one isn't hers")).status() == 401
    expect lab.log_in("ann").get("/members").status() == 403
    expect admin.get("/members").status() == 200
  })
}

test "in any history, an admin can remove just the earlier ones, and those stay out" (
  seed: sim.Seed,
) {
  with_server(() => {
    var rng = random.new(seed), admins: List<Admin> = [Admin("admin")], removed = Set<Int>()
    for _ in 0..14 {
      (by, of) = (rng.below(admins.size), rng.below(admins.size))
      match rng.below(5) {
        0 => {
          // The names aren't in the order of the admins.
          name = "{rng.below(1000)}-{admins.size}"
          start_with_admin(name)
          admins.push(Admin(name))
        }
        1 => start_with_admin(admins[of].name)
        else => {
          status = admins[by].remove(admins[of])
          if removed.has(by) {
            expect status == 401
          } else if removed.has(of) {
            expect status == 404
          } else {
            expect status == if of < by { 204 } else { 403 }
            if of < by { removed.add(of) }
          }
        }
      }
    }

    for at, admin in admins {
      expect admin.ways_in() == if removed.has(at) { shut_out } else { let_in }
    }
  })
}

test "when all of the admins remove each other at once, just the latest is left" {
  with_server(() => {
    var admins: List<Admin> = [Admin("admin")]
    for name in ["second", "third"] {
      start_with_admin(name)
      admins.push(Admin(name))
    }

    _ = tasks.map_index(9, at => admins[at / 3].remove(admins[at % 3]))
    expect admins.map(admin => admin.ways_in()) == [shut_out, shut_out, let_in]
  })
}

test "an admin can't leave an account or a key behind, by a request that outlasts their removal" {
  // If the caller has gone during a long wait for the body, the library doesn't start the handler.
  (delay, refusal) = each((2s, 401), (20s, 503))
  with_server(() => {
    first = Admin("admin")
    start_with_admin("second")
    (second, slow) = (Admin("second"), first.client.with_slow_body(delay))
    statuses = tasks.map_index(3, at => match at {
      0 => Int(slow.post("/members", credentials("spare", password_of("spare"))).status())
      1 => Int(add_key(slow, password_of("admin")).status())
      else => {
        wait(1s)
        second.remove(first)
      }
    })

    expect statuses == [refusal, refusal, 204]
    expect second.client.get("/members").int_at("items.size") == 1
  })
}
