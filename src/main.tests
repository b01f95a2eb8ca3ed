// These tests run the real server beside an empty database, on a simulated network and clock.
import random { Rng }
import sim
import server/scenarios {
  anonymous, as_user, becomes_true, checkpoint, day, kill, move_clock, set_peer, start, wait,
}
import server/test_db
import ./lab {
  Lab, Person, add_key, add_person, change_password, credentials, filtered, is_new, log_in,
  lysozyme, matches_path, numbers_in, password_of, quartz, samples_at, script_with, set_up_lab,
  upload,
}
import ./niggli
import ./samples { Numbers, between, cell_of, values_of }

with main

// ## Accounts and groups

test "the admin logs in and adds a group" {
  with_server(() => {
    expect anonymous().post("/login", credentials("admin", "a wrong guess")).status() == 401
    expect anonymous().put("/groups/oxides", "").status() == 401

    admin = log_in("admin")
    for _ in 0..2 { expect admin.put("/groups/oxides", "").status() == 204 }
    expect admin.put("/groups/Oxides", "").status() == 404
    expect test_db.rows("select name from research_group").size == 1
  })
}

test "a group's name has up to 100 letters" {
  with_server(() => {
    admin = log_in("admin")
    expect admin.put("/groups/{"a".repeat(100)}", "").status() == 204
    expect admin.put("/groups/{"a".repeat(101)}", "").status() == 404
  })
}

test "only the admin manages accounts and memberships" {
  with_server(() => {
    admin = log_in("admin")
    Person { id, client: ann } = add_person(admin, "ann", ["oxides"])
    expect admin.put("/groups/proteins", "").status() == 204

    expect ann.put("/groups/proteins/members/{id}", "").status() == 403
    expect ann.delete("/groups/oxides/members/{id}").status() == 403
    expect ann.put("/groups/mine", "").status() == 403
    expect ann.post("/members", credentials("bo", password_of("bo"))).status() == 403
    expect ann.get("/members").status() == 403 and ann.delete("/members/{id}").status() == 403
    expect ann.get("/groups").json_at("items")
      == `[{"name":"oxides","is_mine":true},{"name":"proteins","is_mine":false}]`

    expect admin.post("/members", credentials("Ann", password_of("bo"))).status() == 409
    expect admin.put("/groups/missing/members/{id}", "").status() == 404
    expect admin.put("/groups/oxides/members/missing", "").status() == 404
    expect admin.get("/members").json_at("items.1.groups") == `["oxides"]`

    expect admin.delete("/groups/oxides/members/{id}").status() == 204
    expect ann.get("/groups").json_at("items.0.is_mine") == "false"
  })
}

test "a session ends with a logout, a new password or the account's removal" {
  with_server(() => {
    admin = log_in("admin")
    Person { id, client: first } = add_person(admin, "ann", ["oxides"])
    second = log_in("ann")
    expect first.post("/logout", "").status() == 204
    expect first.get("/groups").status() == 401 and second.get("/groups").status() == 200

    third = as_user("ann").with_login(change_password(second, password_of("ann"), "quartz twin"))
    expect second.get("/groups").status() == 401 and third.get("/groups").status() == 200

    expect admin.delete("/members/{id}").status() == 204
    expect third.get("/groups").status() == 401
  })
}

// ## Uploads

test "a cell is stored in its reduced form, and only its group can fetch it" {
  with_server(() => {
    Lab { admin, ann, ann_id, bo } = set_up_lab()
    reply = upload(ann, "oxides", "quartz 1", [5.4052, 4.9134, 4.9134, 60.0, 90.0, 90.0])
    expect reply.status() == 201 and numbers_in(reply) == quartz
    expect reply.json_at("cell.volume") == "113.007"
      and reply.text_at("cell.lattice") == "hexagonal_p"
    expect reply.text_at("cell.group") == "oxides" and reply.text_at("cell.sample") == "quartz 1"
    expect reply.text_at("cell.embargo_until") == "2030-01-01"
    expect reply.json_at("cell.published_at") == "null"

    path = "/cells/{reply.text_at("cell.id")}"
    expect ann.get(path).body == reply.json_at("cell")
    expect bo.get(path).status() == 404 and admin.get(path).status() == 404
    expect anonymous().get(path).status() == 401

    expect admin.delete("/groups/oxides/members/{ann_id}").status() == 204
    expect ann.get(path).status() == 404
    expect upload(ann, "oxides", "quartz 2", quartz).status() == 403
  })
}

test "a reduced cell from a reply is unchanged when it's uploaded again" {
  with_server(() => {
    ann = set_up_lab().ann
    for numbers in [
      [7.1, 19.3, 23.8, 31.7, 44.2, 58.9],
      [4100.3, 4900.7, 4999.9, 55.5, 58.1, 61.3],
    ] {
      reduced = numbers_in(upload(ann, "oxides", "first", numbers))
      expect reduced != numbers and numbers_in(upload(ann, "oxides", "again", reduced)) == reduced
    }
  })
}

// Most of these aren't reduced, so their replies have as many digits as a reply can.
fn any_numbers(edit rng: Rng) -> Numbers {
  (shortest, longest) = [(1.0, 3.0), (3.0, 100.0), (1.0, 5000.0), (4096.0, 5000.0)][rng.below(4)]
  var numbers = [0.0; 6]
  for at, edit number in numbers {
    number = if at < 3 {
      between(edit rng, shortest, longest)
    } else {
      between(edit rng, 50.0, 115.0)
    }
  }

  numbers
}

test "any cell comes through the database in order, and is unchanged by being sent back" (
  seed: sim.Seed,
) {
  with_server(() => {
    ann = set_up_lab().ann
    var rng = random.new(seed), accepted = 0
    for _ in 0..16 {
      sent = any_numbers(edit rng)
      reply = upload(ann, "oxides", "first", sent)
      if reply.status() == 400 {
        expect reply.contains("flat_cell")
        continue
      }

      accepted += 1
      shown = numbers_in(reply)
      expect shown[0] <= shown[1] <= shown[2]
      expect shown == values_of(niggli.reduce(cell_of(sent)))
      expect numbers_in(reply, "cell.sent") == sent
      expect ann.get("/cells/{reply.text_at("cell.id")}").body == reply.json_at("cell")

      again = upload(ann, "oxides", "again", shown)
      expect numbers_in(again) == shown and not is_new(again)

      found = ann.get("{matches_path(shown)}&length_tolerance=0&angle_tolerance=0")
      expect numbers_in(found, "reduced") == shown and found.int_at("items.size") == 2
      expect numbers_in(found, "items.0") == shown and numbers_in(found, "items.1") == shown
    }

    expect accepted >= 8
  })
}

test "a bad upload is refused, and stores nothing" {
  with_server(() => {
    ann = set_up_lab().ann
    expect upload(anonymous(), "oxides", "x", quartz).status() == 401
    for group in ["proteins", "missing"] { expect upload(ann, group, "x", quartz).status() == 403 }
    for sample in ["", " ", "x".repeat(201), "a\u{0}b"] {
      expect upload(ann, "oxides", sample, quartz).status() == 400
    }

    for date in ["soon", "2027-02-30", "0000-01-01", "10000-01-01"] {
      expect upload(ann, "oxides", "x", quartz, date).status() == 400
    }

    for numbers in [
      [0.99, 5.0, 5.0, 90.0, 90.0, 90.0],
      [5.0, 5.0, 5000.1, 90.0, 90.0, 90.0],
      [5.0, F64.infinity(), 5.0, 90.0, 90.0, 90.0],
      [5.0, 5.0, 5.0, 1e-300, 90.0, 90.0],
      [5.0, 5.0, 5.0, 90.0, 180.0, 90.0],
      [5.0, 5.0, 5.0, 119.99, 120.0, 120.0],
      [1003.3, 707.7, 831.1, 30.0, 40.0, 70.0],
    ] {
      expect upload(ann, "oxides", "x", numbers).status() == 400
    }

    expect test_db.rows("select id from cell").is_empty()
  })
}

test "an upload is refused for its group first, then its date, its centring and its shape" {
  with_server(() => {
    ann = set_up_lab().ann
    flat = [5.0, 5.0, 5.0, 120.0, 120.0, 120.0]
    outsider = upload(ann, "proteins", "x", flat, "2020-01-01", "R")
    expect outsider.status() == 403 and outsider.text_at("code") == "not_in_group"

    past = upload(ann, "oxides", "x", flat, "2020-01-01", "R")
    expect past.status() == 400 and past.text_at("field") == "embargo_until"

    with_r = upload(ann, "oxides", "x", flat, centring: "R")
    expect with_r.status() == 400 and with_r.contains("R needs hexagonal axes")

    with_p = upload(ann, "oxides", "x", flat, centring: "P")
    expect with_p.status() == 400 and with_p.text_at("code") == "flat_cell"
    expect test_db.rows("select id from cell").is_empty()
  })
}

test "a retried upload is stored once, even if a reply is lost" {
  with_server(() => {
    ann = set_up_lab().ann.with_header("idempotency-key", "k")
    _ = simulate(only: [:lost_reply], () => upload(ann, "oxides", "quartz", quartz))
    expect upload(ann, "oxides", "quartz", quartz).status() == 201
    expect test_db.rows("select id from cell").size == 1
  })
}

test "an idempotency key doesn't let an outsider, or someone who has left, upload or read a reply" {
  with_server(() => {
    Lab { admin, ann, ann_id, bo } = set_up_lab()
    first = upload(ann.with_header("idempotency-key", "k"), "oxides", "quartz", quartz)
    expect upload(bo.with_header("idempotency-key", "k"), "oxides", "quartz", quartz).status()
      == 403

    // Ann is only told again what she was told as a member.
    expect admin.delete("/groups/oxides/members/{ann_id}").status() == 204
    expect upload(ann.with_header("idempotency-key", "k"), "oxides", "quartz", quartz).body
      == first.body
    expect upload(ann.with_header("idempotency-key", "k"), "oxides", "sand", quartz).status() == 409
    expect test_db.rows("select id from cell").size == 1
  })
}

// ## Browsing

test "cells are sorted, filtered, counted and paged, without another group's" {
  with_server(() => {
    Lab { admin, ann, ann_id, bo } = set_up_lab()
    expect admin.put("/groups/metals", "").status() == 204
    expect admin.put("/groups/metals/members/{ann_id}", "").status() == 204
    _ = upload(ann, "oxides", "quartz", quartz, "2029-01-01")
    _ = upload(bo, "proteins", "lysozyme", lysozyme)
    wait(1s)
    _ = upload(ann, "metals", "silicon", [3.8403, 3.8403, 3.8403, 60.0, 60.0, 60.0], "2031-01-01")
    wait(1s)
    _ = upload(ann, "oxides", "rutile", [4.594, 4.594, 2.959, 90.0, 90.0, 90.0], "2028-01-01")

    for (sort, expected) in [
      ("", "rutile silicon quartz"),
      ("uploaded_at", "quartz silicon rutile"),
      ("embargo_until", "rutile quartz silicon"),
      ("group,sample", "silicon quartz rutile"),
      ("-volume", "quartz rutile silicon"),
      ("-lattice", "rutile quartz silicon"),
    ] {
      for limit in [1, 100] {
        expect samples_at(ann, "/cells?sort={sort}&limit={limit}") == expected
      }
    }

    for (filter, expected) in [
      (`group = "oxides"`, "rutile quartz"),
      (`group != "oxides" or sample contains "LYS"`, "silicon"),
      (`lattice starts_with "tetragonal"`, "rutile"),
      ("volume > 50 and a = 4.9134", "quartz"),
      ("uploaded_at >= 2027-03-01 and embargo_until < 2030-01-01", "rutile quartz"),
      ("true or published_at = null", "rutile silicon quartz"),
      (`group = "proteins"`, ""),
    ] {
      expect samples_at(ann, filtered("/cells", filter)) == expected
      expect ann.get(filtered("/cells/count", filter)).int_at("count") == expected.words().count()
    }

    expect samples_at(bo, "/cells?limit=1") == "lysozyme"
    expect bo.get("/cells/count").int_at("count") == 1
    expect admin.get("/cells/count").int_at("count") == 0
    for bad in ["volume >", "color = 1", `volume = "big"`] {
      expect ann.get(filtered("/cells", bad)).status() == 400
    }

    expect ann.get("/cells?sort=color").status() == 400
      and anonymous().get("/cells").status() == 401
  })
}

test "a list shows what was sent, but a filter or a sort can't name that" {
  with_server(() => {
    ann = set_up_lab().ann
    uploaded = upload(ann, "oxides", "lysozyme", lysozyme, centring: "I")
    expect ann.get("/cells").json_at("items.0") == uploaded.json_at("cell")

    // Each is refused just as a name that means nothing is.
    for name in ["sent", "sent.a", "centring", "conventional", "conventional.volume"] {
      for path in ["/cells?sort=X", "/cells?filter=X!%3Dnull", "/cells/count?filter=X%3Dnull"] {
        reply = ann.get(path.replace("X", name))
        unknown = ann.get(path.replace("X", "zz{name}"))
        expect reply.status() == 400 and reply.body == unknown.body.replace("zz", "")
      }
    }
  })
}

test "a filter of more than 5,000 characters is refused, in a message that gives the limit" {
  with_server(() => {
    ann = set_up_lab().ann
    costly = "\"{"a".repeat(14_000)}\" like \"%{"_".repeat(7000)}b%\""
    for path in ["/cells", "/cells/count"] {
      reply = ann.get(filtered(path, costly))
      expect reply.status() == 400 and reply.text_at("error").contains("5000 characters")
    }

    // It counts characters, and not bytes.
    for letter in ["a", "é"] {
      longest = "sample = \"{letter.repeat(4989)}\""
      too_long = "sample = \"{letter.repeat(4990)}\""
      expect ann.get(filtered("/cells/count", longest)).int_at("count") == 0
      expect ann.get(filtered("/cells", longest)).int_at("items.size") == 0
      expect ann.get(filtered("/cells/count", too_long)).status() == 400
      expect ann.get(filtered("/cells", too_long)).status() == 400
    }
  })
}

// ## Publishing
// The clock starts on 2027-03-01, just after 09:00 UTC.

test "a cell is published by the first daily pass after its embargo date, and not before" {
  with_server(() => {
    Lab { ann, bo, .. } = set_up_lab()
    _ = upload(ann, "oxides", "past", [5.0, 5.0, 5.0, 90.0, 90.0, 90.0], "2027-02-28")
    id = upload(ann, "oxides", "today", quartz, "2027-03-01").text_at("cell.id")
    _ = upload(ann, "oxides", "tomorrow", lysozyme, "2027-03-02")
    _ = upload(ann, "oxides", "never", quartz, "9999-12-31")

    wait(14h + 50m)
    expect samples_at(bo, "/cells?sort=sample") == ""
    wait(20m)
    expect samples_at(bo, "/cells?sort=sample") == "past today"
    expect samples_at(bo, matches_path(quartz)) == "today"
    published_at = bo.get("/cells/{id}").text_at("published_at")
    expect published_at.starts_with("2027-03-02T00:")
    expect not is_new(upload(bo, "proteins", "sand", quartz))

    wait(23h + 40m)
    expect samples_at(bo, matches_path(lysozyme)) == ""
    wait(20m)
    expect samples_at(bo, matches_path(lysozyme)) == "tomorrow"
    expect bo.get("/cells/{id}").text_at("published_at") == published_at
    expect anonymous().get("/cells/{id}").status() == 401
  })
}

test "a pass that was missed is made when the server starts again" {
  with_server(() => {
    Lab { ann, bo, .. } = set_up_lab()
    _ = upload(ann, "oxides", "due", quartz, "2027-03-05")
    _ = upload(ann, "oxides", "waiting", quartz, "2027-03-06")
    kill()
    wait(day * 5)
    start([])
    expect becomes_true(1m, () => samples_at(bo, "/cells?sort=sample") == "due")
  })
}

test "a pass that can't reach the database at midnight is made once it can" {
  with_server(() => {
    Lab { ann, bo, .. } = set_up_lab()
    _ = upload(ann, "oxides", "due", quartz, "2027-03-01")
    _ = upload(ann, "oxides", "waiting", quartz, "2027-03-02")
    set_peer("sql", :down)
    move_clock(15h)
    wait(5m)
    set_peer("sql", :ok)
    wait(2m)
    expect samples_at(bo, "/cells?sort=sample") == "due"
  })
}

test "a pass is finished, whatever fails while it's being made" {
  with_server(() => {
    Lab { ann, bo, .. } = set_up_lab()
    _ = upload(ann, "oxides", "due", quartz, "2027-03-01")
    _ = upload(ann, "oxides", "waiting", quartz, "2027-03-02")
    move_clock(15h)
    since = checkpoint()
    simulate(() => wait(20s))
    expect becomes_true(3m, () => samples_at(bo, "/cells?sort=sample") == "due")

    // The faults include a stop, which exits with 0, and losing the database while the server is
    // starting, which exits with 1. It's started again after either.
    expect since.exit_codes().all(code => code is 0 | 1)
  })
}

// ## Keys

test "a key uploads for its maker's group, and does nothing else" {
  with_server(() => {
    Lab { admin, ann, .. } = set_up_lab()
    expect add_key(ann, "a wrong guess").status() == 403
    script = script_with(add_key(ann, password_of("ann")))
    id = upload(script, "oxides", "quartz", quartz).text_at("cell.id")
    expect samples_at(ann, "/cells?sort=") == "quartz"

    expect upload(script, "proteins", "quartz", quartz).status() == 403
    for path in [
      "/cells",
      "/cells/count",
      "/cells/{id}",
      matches_path(quartz),
      "/keys",
      "/groups",
    ] {
      expect script.get(path).status() == 401
    }

    expect add_key(script, password_of("ann")).status() == 401
    expect script_with(add_key(admin, password_of("admin"))).put("/groups/x", "").status() == 401
  })
}

test "a key stops when it's revoked, or its maker leaves the group or the lab" {
  with_server(() => {
    Lab { admin, ann, ann_id, bo } = set_up_lab()
    (first, second) = (add_key(ann, password_of("ann")), add_key(ann, password_of("ann")))
    expect ann.get("/keys").int_at("items.size") == 2 and bo.get("/keys").int_at("items.size") == 0
    expect not ann.get("/keys").contains(first.text_at("key"))

    expect bo.delete("/keys/{first.text_at("id")}").status() == 404
    expect ann.delete("/keys/{first.text_at("id")}").status() == 204
    expect upload(script_with(first), "oxides", "x", quartz).status() == 401
    expect upload(script_with(second), "oxides", "x", quartz).status() == 201

    expect admin.delete("/groups/oxides/members/{ann_id}").status() == 204
    expect upload(script_with(second), "oxides", "x", quartz).status() == 403
    expect admin.delete("/members/{ann_id}").status() == 204
    expect upload(script_with(second), "oxides", "x", quartz).status() == 401
    expect test_db.rows("select id from cell").size == 1
  })
}

test "a key ends for good when its maker changes their password, and other people's keys don't" {
  with_server(() => {
    Lab { ann, bo, .. } = set_up_lab()
    (first, second) = (password_of("ann"), "quartz twin")
    anns_script = script_with(add_key(ann, first))
    bos_script = script_with(add_key(bo, password_of("bo")))
    expect change_password(ann, "a wrong guess", second).status() == 403
    expect upload(anns_script, "oxides", "x", quartz).status() == 201

    renewed = as_user("ann").with_login(change_password(ann, first, second))
    expect upload(anns_script, "oxides", "x", quartz).status() == 401
    expect upload(bos_script, "proteins", "x", quartz).status() == 201
    expect upload(script_with(add_key(renewed, second)), "oxides", "x", quartz).status() == 201

    expect change_password(renewed, second, first).status() == 200
    expect upload(anns_script, "oxides", "x", quartz).status() == 401
    expect test_db.rows("select id from cell").size == 3
  })
}
