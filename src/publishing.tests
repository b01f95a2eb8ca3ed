// The daily pass, on the real server.
// The clock starts on 2027-03-01, just after 09:00 UTC.
import server/scenarios {
  anonymous, becomes_true, checkpoint, day, kill, move_clock, set_peer, start, wait,
}
import ./cell_rows { CellRow }
import ./lab { Lab, is_new, lysozyme, matches_path, quartz, samples_at, set_up_lab, upload }
import ./main { before_is_new, with_old_cells, with_server }

with main

test "a cell is published by the first daily pass after its embargo date, and not before" {
  with_server(() => {
    Lab { ann, bo, .. } = set_up_lab()
    _ = upload(ann, "oxides", "past", [5.0, 5.0, 5.0, 90.0, 90.0, 90.0], "2027-02-28")
    id = upload(ann, "oxides", "today", quartz, "2027-03-01").text_at("cell.id")
    _ = upload(ann, "oxides", "tomorrow", lysozyme, "2027-03-02")
    _ = upload(ann, "oxides", "never", quartz, "9999-12-31")

    wait(14h + 50m)
    expect samples_at(bo, "/cells?sort=sample") == ""
    wait(20m)
    expect samples_at(bo, "/cells?sort=sample") == "past today"
    expect samples_at(bo, matches_path(quartz)) == "today"
    published_at = bo.get("/cells/{id}").text_at("published_at")
    expect published_at.starts_with("2027-03-02T00:")
    expect not is_new(upload(bo, "proteins", "sand", quartz))

    wait(23h + 40m)
    expect samples_at(bo, matches_path(lysozyme)) == ""
    wait(20m)
    expect samples_at(bo, matches_path(lysozyme)) == "tomorrow"
    expect bo.get("/cells/{id}").text_at("published_at") == published_at
    expect anonymous().get("/cells/{id}").status() == 401
  })
}

test "a pass that was missed is made when the server starts again" {
  with_server(() => {
    Lab { ann, bo, .. } = set_up_lab()
    _ = upload(ann, "oxides", "due", quartz, "2027-03-05")
    _ = upload(ann, "oxides", "waiting", quartz, "2027-03-06")
    kill()
    wait(day * 5)
    start([])
    expect becomes_true(1m, () => samples_at(bo, "/cells?sort=sample") == "due")
  })
}

test "a pass that can't reach the database at midnight is made once it can" {
  with_server(() => {
    Lab { ann, bo, .. } = set_up_lab()
    _ = upload(ann, "oxides", "due", quartz, "2027-03-01")
    _ = upload(ann, "oxides", "waiting", quartz, "2027-03-02")
    set_peer("sql", :down)
    move_clock(15h)
    wait(5m)
    set_peer("sql", :ok)
    wait(2m)
    expect samples_at(bo, "/cells?sort=sample") == "due"
  })
}

test "a pass is finished, whatever fails while it's being made" {
  with_server(() => {
    Lab { ann, bo, .. } = set_up_lab()
    _ = upload(ann, "oxides", "due", quartz, "2027-03-01")
    _ = upload(ann, "oxides", "waiting", quartz, "2027-03-02")
    move_clock(15h)
    since = checkpoint()
    simulate(() => wait(20s))
    expect becomes_true(3m, () => samples_at(bo, "/cells?sort=sample") == "due")

    // The faults include a stop, which exits with 0, and losing the database while the server is
    // starting, which exits with 1. It's started again after either.
    expect since.exit_codes().all(code => code is 0 | 1)
  })
}

const old_mistake = CellRow { sample: "old", embargo_until: "0001-01-01" }

test "a cell that an earlier build stored with a date long past is still published" {
  with_old_cells(before_is_new, [old_mistake], () => {
    bo = set_up_lab().bo
    move_clock(16h)
    expect becomes_true(1m, () => samples_at(bo, "/cells?sort=") == "old")
  })
}
