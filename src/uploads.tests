// What the real server stores, and which uploads it refuses. centring.tests has the letters.
import random { Rng }
import sim
import server/scenarios { Reply, anonymous, becomes_true, day, move_clock, wait }
import server/test_db
import ./lab {
  Lab, add_key, is_new, matches_path, numbers_in, password_of, quartz, samples_at, script_with,
  set_up_lab,
}
import ./main { with_server }
import ./niggli
import ./samples { Numbers, between, cell_of, values_of }

with main

test "a cell is stored in its reduced form, and only its group can fetch it" {
  with_server(() => {
    Lab { admin, ann, ann_id, bo } = set_up_lab()
    reply = lab.upload(ann, "oxides", "quartz 1", [5.4052, 4.9134, 4.9134, 60.0, 90.0, 90.0])
    expect reply.status() == 201 and numbers_in(reply) == quartz
    expect reply.json_at("cell.volume") == "113.007"
      and reply.text_at("cell.lattice") == "hexagonal_p"
    expect reply.text_at("cell.group") == "oxides" and reply.text_at("cell.sample") == "quartz 1"
    expect reply.text_at("cell.embargo_until") == "2030-01-01"
    expect reply.json_at("cell.published_at") == "null"

    path = "/cells/{reply.text_at("cell.id")}"
    expect ann.get(path).body == reply.json_at("cell")
    expect bo.get(path).status() == 404 and admin.get(path).status() == 404
    expect anonymous().get(path).status() == 401

    expect admin.delete("/groups/oxides/members/{ann_id}").status() == 204
    expect ann.get(path).status() == 404
    expect lab.upload(ann, "oxides", "quartz 2", quartz).status() == 403
  })
}

test "a reduced cell from a reply is unchanged when it's uploaded again" {
  with_server(() => {
    ann = set_up_lab().ann
    for numbers in [
      [7.1, 19.3, 23.8, 31.7, 44.2, 58.9],
      [4100.3, 4900.7, 4999.9, 55.5, 58.1, 61.3],
    ] {
      reduced = numbers_in(lab.upload(ann, "oxides", "first", numbers))
      expect reduced != numbers
        and numbers_in(lab.upload(ann, "oxides", "again", reduced)) == reduced
    }
  })
}

// Most of these aren't reduced, so their replies have as many digits as a reply can.
fn any_numbers(edit rng: Rng) -> Numbers {
  (shortest, longest) = [(1.0, 3.0), (3.0, 100.0), (1.0, 5000.0), (4096.0, 5000.0)][rng.below(4)]
  var numbers = [0.0; 6]
  for at, edit number in numbers {
    number = if at < 3 {
      between(edit rng, shortest, longest)
    } else {
      between(edit rng, 50.0, 115.0)
    }
  }

  numbers
}

test "any cell comes through the database in order, and is unchanged by being sent back" (
  seed: sim.Seed,
) {
  with_server(() => {
    ann = set_up_lab().ann
    var rng = random.new(seed), accepted = 0
    for _ in 0..16 {
      sent = any_numbers(edit rng)
      reply = lab.upload(ann, "oxides", "first", sent)
      if reply.status() == 400 {
        expect reply.contains("flat_cell")
        continue
      }

      accepted += 1
      shown = numbers_in(reply)
      expect shown[0] <= shown[1] <= shown[2]
      expect shown == values_of(niggli.reduce(cell_of(sent)))
      expect numbers_in(reply, "cell.sent") == sent
      expect ann.get("/cells/{reply.text_at("cell.id")}").body == reply.json_at("cell")

      again = lab.upload(ann, "oxides", "again", shown)
      expect numbers_in(again) == shown and not is_new(again)

      found = ann.get("{matches_path(shown)}&length_tolerance=0&angle_tolerance=0")
      expect numbers_in(found, "reduced") == shown and found.int_at("items.size") == 2
      expect numbers_in(found, "items.0") == shown and numbers_in(found, "items.1") == shown
    }

    expect accepted >= 8
  })
}

test "a bad upload is refused, and stores nothing" {
  with_server(() => {
    ann = set_up_lab().ann
    expect lab.upload(anonymous(), "oxides", "x", quartz).status() == 401
    for group in ["proteins", "missing"] {
      expect lab.upload(ann, group, "x", quartz).status() == 403
    }

    for sample in ["", " ", "x".repeat(201), "a\u{0}b"] {
      expect lab.upload(ann, "oxides", sample, quartz).status() == 400
    }

    for date in ["soon", "2027-02-30", "0000-01-01", "10000-01-01"] {
      expect lab.upload(ann, "oxides", "x", quartz, date).status() == 400
    }

    for numbers in [
      [0.99, 5.0, 5.0, 90.0, 90.0, 90.0],
      [5.0, 5.0, 5000.1, 90.0, 90.0, 90.0],
      [5.0, F64.infinity(), 5.0, 90.0, 90.0, 90.0],
      [5.0, 5.0, 5.0, 1e-300, 90.0, 90.0],
      [5.0, 5.0, 5.0, 90.0, 180.0, 90.0],
      [5.0, 5.0, 5.0, 119.99, 120.0, 120.0],
      [1003.3, 707.7, 831.1, 30.0, 40.0, 70.0],
    ] {
      expect lab.upload(ann, "oxides", "x", numbers).status() == 400
    }

    expect test_db.rows("select id from cell").is_empty()
  })
}

test "an upload is refused for its group first, then its date, its centring and its shape" {
  with_server(() => {
    ann = set_up_lab().ann
    flat = [5.0, 5.0, 5.0, 120.0, 120.0, 120.0]
    outsider = lab.upload(ann, "proteins", "x", flat, "2020-01-01", "R")
    expect outsider.status() == 403 and outsider.text_at("code") == "not_in_group"

    past = lab.upload(ann, "oxides", "x", flat, "2020-01-01", "R")
    expect past.status() == 400 and past.text_at("field") == "embargo_until"

    with_r = lab.upload(ann, "oxides", "x", flat, centring: "R")
    expect with_r.status() == 400 and with_r.contains("R needs hexagonal axes")

    with_p = lab.upload(ann, "oxides", "x", flat, centring: "P")
    expect with_p.status() == 400 and with_p.text_at("code") == "flat_cell"
    expect test_db.rows("select id from cell").is_empty()
  })
}

test "a retried upload is stored once, even if a reply is lost" {
  with_server(() => {
    ann = set_up_lab().ann.with_header("idempotency-key", "k")
    _ = simulate(only: [:lost_reply], () => lab.upload(ann, "oxides", "quartz", quartz))
    expect lab.upload(ann, "oxides", "quartz", quartz).status() == 201
    expect test_db.rows("select id from cell").size == 1
  })
}

test "an idempotency key doesn't let an outsider, or someone who has left, upload or read a reply" {
  with_server(() => {
    Lab { admin, ann, ann_id, bo } = set_up_lab()
    first = lab.upload(ann.with_header("idempotency-key", "k"), "oxides", "quartz", quartz)
    expect lab.upload(bo.with_header("idempotency-key", "k"), "oxides", "quartz", quartz).status()
      == 403

    // Ann is only told again what she was told as a member.
    expect admin.delete("/groups/oxides/members/{ann_id}").status() == 204
    expect lab.upload(ann.with_header("idempotency-key", "k"), "oxides", "quartz", quartz).body
      == first.body
    expect lab.upload(ann.with_header("idempotency-key", "k"), "oxides", "sand", quartz).status()
      == 409
    expect test_db.rows("select id from cell").size == 1
  })
}

// ## Embargo dates
// The clock starts on 2027-03-01, just after 09:00 UTC.

fn is_refused(reply: Reply) -> Bool {
  reply.status() == 400 and reply.text_at("field") == "embargo_until"
}

test "a date before yesterday is refused, unless it's in a retry of an upload that was stored" {
  with_server(() => {
    Lab { ann, bo, .. } = set_up_lab()
    move_clock(day * 2 + 14h + 50m)
    for date in ["0027-03-03", "2026-03-03", "2027-03-01"] {
      expect is_refused(lab.upload(ann, "oxides", date, quartz, date))
    }

    expect ann.get("/cells/count").int_at("count") == 0

    // This lets the passes that the clock skipped go by.
    wait(1m)
    retrying = ann.with_header("idempotency-key", "k")
    first = lab.upload(retrying, "oxides", "yesterday", quartz, "2027-03-02")
    expect first.status() == 201
    expect lab.upload(ann, "oxides", "today", quartz, "2027-03-03").status() == 201
    expect lab.upload(ann, "oxides", "never", quartz, "9999-12-31").status() == 201

    move_clock(19m)
    expect becomes_true(1m, () => samples_at(bo, "/cells?sort=sample") == "today yesterday")
    again = lab.upload(retrying, "oxides", "yesterday", quartz, "2027-03-02")
    expect again.status() == 201 and again.body == first.body
    expect is_refused(lab.upload(ann, "oxides", "yesterday", quartz, "2027-03-02"))
    expect ann.get("/cells/count").int_at("count") == 3
  })
}

test "at any time, a person or a key can store just the dates from yesterday on" (seed: sim.Seed) {
  with_server(() => {
    ann = set_up_lab().ann
    senders = [ann, script_with(add_key(ann, password_of("ann")))]
    var rng = random.new(seed), today = Date { year: 2027, month: 3, day: 1 }, minute = 9 * 60
    var stored = 0
    for _ in 0..6 {
      // It moves to another day, and mostly to the first or last minutes of that.
      next_minute = [1, 24 * 60 - 2, rng.between(1, 24 * 60 - 2)][rng.below(3)]
      move_clock(day + 1m * (next_minute - minute))
      (today, minute) = (today.plus_days(1) else panic("it's 2027"), next_minute)

      for days in [-rng.between(3, 700_000), -2, -1, 0, rng.between(1, 2_000_000)] {
        date = today.plus_days(days) else panic("it's within the years 1 to 9999")
        reply = lab.upload(senders[rng.below(2)], "oxides", "x", quartz, "{date}")
        expect if days < -1 { is_refused(reply) } else { reply.status() == 201 }
        if days >= -1 { stored += 1 }
      }
    }

    expect ann.get("/cells/count").int_at("count") == stored
  })
}
