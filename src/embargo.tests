// Which embargo dates the real server takes. The clock starts on 2027-03-01, just after 09:00 UTC.
import server/scenarios { Reply, becomes_true, day, move_clock, wait }
import ./lab { Lab, quartz, samples_at, set_up_lab, upload }
import ./main { with_server }

with main

fn is_refused(reply: Reply) -> Bool {
  reply.status() == 400 and reply.text_at("field") == "embargo_until"
}

test "a date before yesterday is refused, unless it's in a retry of an upload that was stored" {
  with_server(() => {
    Lab { ann, bo, .. } = set_up_lab()
    move_clock(day * 2 + 14h + 50m)
    for date in ["0027-03-03", "2026-03-03", "2027-03-01"] {
      expect is_refused(upload(ann, "oxides", date, quartz, date))
    }

    expect ann.get("/cells/count").int_at("count") == 0

    // This lets the passes that the clock skipped go by.
    wait(1m)
    retrying = ann.with_header("idempotency-key", "k")
    first = upload(retrying, "oxides", "yesterday", quartz, "2027-03-02")
    expect first.status() == 201
    expect upload(ann, "oxides", "today", quartz, "2027-03-03").status() == 201
    expect upload(ann, "oxides", "never", quartz, "9999-12-31").status() == 201

    move_clock(19m)
    expect becomes_true(1m, () => samples_at(bo, "/cells?sort=sample") == "today yesterday")
    again = upload(retrying, "oxides", "yesterday", quartz, "2027-03-02")
    expect again.status() == 201 and again.body == first.body
    expect is_refused(upload(ann, "oxides", "yesterday", quartz, "2027-03-02"))
    expect ann.get("/cells/count").int_at("count") == 3
  })
}
