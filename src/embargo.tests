// Which embargo dates the real server takes. The clock starts on 2027-03-01, just after 09:00 UTC.
import random
import sim
import sql
import time { Date }
import server/scenarios { Reply, becomes_true, day, move_clock, wait }
import ./lab { Lab, add_key, password_of, quartz, samples_at, script_with, set_up_lab, upload }
import ./main { before_is_new, with_old_cells, with_server }

with main

fn is_refused(reply: Reply) -> Bool {
  reply.status() == 400 and reply.text_at("field") == "embargo_until"
}

test "a date before yesterday is refused, unless it's in a retry of an upload that was stored" {
  with_server(() => {
    Lab { ann, bo, .. } = set_up_lab()
    move_clock(day * 2 + 14h + 50m)
    for date in ["0027-03-03", "2026-03-03", "2027-03-01"] {
      expect is_refused(upload(ann, "oxides", date, quartz, date))
    }

    expect ann.get("/cells/count").int_at("count") == 0

    // This lets the passes that the clock skipped go by.
    wait(1m)
    retrying = ann.with_header("idempotency-key", "k")
    first = upload(retrying, "oxides", "yesterday", quartz, "2027-03-02")
    expect first.status() == 201
    expect upload(ann, "oxides", "today", quartz, "2027-03-03").status() == 201
    expect upload(ann, "oxides", "never", quartz, "9999-12-31").status() == 201

    move_clock(19m)
    expect becomes_true(1m, () => samples_at(bo, "/cells?sort=sample") == "today yesterday")
    again = upload(retrying, "oxides", "yesterday", quartz, "2027-03-02")
    expect again.status() == 201 and again.body == first.body
    expect is_refused(upload(ann, "oxides", "yesterday", quartz, "2027-03-02"))
    expect ann.get("/cells/count").int_at("count") == 3
  })
}

test "at any time, a person or a key can store just the dates from yesterday on" (seed: sim.Seed) {
  with_server(() => {
    ann = set_up_lab().ann
    senders = [ann, script_with(add_key(ann, password_of("ann")))]
    var rng = random.new(seed), today = Date { year: 2027, month: 3, day: 1 }, minute = 9 * 60
    var stored = 0
    for _ in 0..6 {
      // It moves to another day, and mostly to the first or last minutes of that.
      next_minute = [1, 24 * 60 - 2, rng.between(1, 24 * 60 - 2)][rng.below(3)]
      move_clock(day + 1m * (next_minute - minute))
      (today, minute) = (today.plus_days(1) else panic("it's 2027"), next_minute)

      for days in [-rng.between(3, 700_000), -2, -1, 0, rng.between(1, 2_000_000)] {
        date = today.plus_days(days) else panic("it's within the years 1 to 9999")
        reply = upload(senders[rng.below(2)], "oxides", "x", quartz, "{date}")
        expect if days < -1 { is_refused(reply) } else { reply.status() == 201 }
        if days >= -1 { stored += 1 }
      }
    }

    expect ann.get("/cells/count").int_at("count") == stored
  })
}

const old_mistake: Sql = """
  insert into cell ("group", sample, a, b, c, alpha, beta, gamma, volume, lattice, embargo_until)
  values ('oxides', 'old', 5, 5, 5, 90, 90, 90, 125, 'cubic_p', '0001-01-01')
  """

test "a cell that an earlier build stored with a date long past is still published" {
  with_old_cells(before_is_new, old_mistake, () => {
    bo = set_up_lab().bo
    move_clock(16h)
    expect becomes_true(1m, () => samples_at(bo, "/cells?sort=") == "old")
  })
}
