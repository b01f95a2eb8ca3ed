// Whether an upload is new, and how the real server shows that to its group and to others.
import tasks
import server/scenarios { Reply, TestClient, becomes_true, kill, move_clock, start }
import server/test_db
import ./cell_rows { CellRow }
import ./lab {
  Lab, add_key, add_person, count_of, cube, filtered, hexagonal, is_new, lysozyme, matches_path,
  password_of, quartz, samples_at, script_with, set_up_lab, upload,
}
import ./main { before_is_new, with_old_cells, with_server }

with main

// Each cell of a list with its answer, as in "q1:true q2:false".
fn answers_at(client: TestClient, path: Str) -> Text {
  reply = client.get(path)
  List
    .filled_by(
      reply.int_at("items.size"),
      at => "{reply.text_at("items.{at}.sample")}:{reply.json_at("items.{at}.is_new")}",
    )
    .join(" ")
}

fn fetched_answer(client: TestClient, uploaded: Reply) -> Text {
  client.get("/cells/{uploaded.text_at("cell.id")}").json_at("is_new")
}

// ## Deciding it

test "a cell is new unless its own group can see a match" {
  with_server(() => {
    Lab { admin, ann, ann_id, bo } = set_up_lab()
    expect is_new(upload(bo, "proteins", "first", lysozyme))
    expect not is_new(upload(bo, "proteins", "near", [37.95, 79.1, 79.1, 90.5, 90.0, 90.0]))
    expect is_new(upload(bo, "proteins", "longer", [38.38, 79.1, 79.1, 90.0, 90.0, 90.0]))
    expect not is_new(upload(bo, "proteins", "tilted", [37.9, 79.1, 79.1, 90.0, 90.5, 90.0]))
    expect is_new(upload(bo, "proteins", "leaning", [37.9, 79.1, 79.1, 90.0, 91.01, 90.0]))

    // This and "near" are orthorhombic C, and their conventional lengths are under 1% apart.
    expect not is_new(upload(bo, "proteins", "sheared", [37.9, 79.1, 79.1, 91.01, 90.0, 90.0]))
    expect is_new(upload(ann, "oxides", "stray", lysozyme))

    // Someone in two groups sees the cells of both, but an upload is judged for its own group.
    expect is_new(upload(bo, "proteins", "sand", quartz))
    expect admin.put("/groups/proteins/members/{ann_id}", "").status() == 204
    expect samples_at(ann, matches_path(quartz)) == "sand"
    expect is_new(upload(ann, "oxides", "quartz", quartz))
  })
}

test "a second measurement isn't new, though an angle past 120° shortens its reduced edge" {
  with_server(() => {
    ann = set_up_lab().ann
    expect is_new(upload(ann, "oxides", "large", hexagonal(100.0, 130.0, 120.0)))
    expect samples_at(ann, matches_path(hexagonal(100.0, 130.0, 120.5))) == "large"
    expect samples_at(ann, matches_path(hexagonal(100.0, 130.0, 120.7))) == ""
    expect not is_new(upload(ann, "oxides", "large again", hexagonal(100.0, 130.0, 120.1)))

    expect is_new(upload(ann, "oxides", "small", hexagonal(26.0, 6.8, 120.1)))
    expect not is_new(upload(ann, "oxides", "small again", hexagonal(26.0, 6.8, 120.4)))
  })
}

test "a cell that's within the percent of another group's unpublished one is still new" {
  with_server(() => {
    Lab { ann, bo, .. } = set_up_lab()
    dried = [78.5, 78.5, 37.8, 90.0, 90.0, 90.0]
    _ = upload(bo, "proteins", "lysozyme", lysozyme)
    expect samples_at(ann, matches_path(dried)) == ""
    expect is_new(upload(ann, "oxides", "dried", dried))
    expect not is_new(upload(bo, "proteins", "dried", dried))
  })
}

test "when several people upload one cell at once, it's new once for each group" {
  with_server(() => {
    Lab { admin, ann, bo, .. } = set_up_lab()
    cy = add_person(admin, "cy", ["oxides"]).client
    senders = [(ann, "oxides"), (cy, "oxides"), (ann, "oxides"), (bo, "proteins"), (bo, "proteins")]
    were_new = tasks.map_index(5, at => is_new(upload(senders[at].0, senders[at].1, "x", quartz)))
    expect were_new[..3].count(it => it) == 1 and were_new[3..].count(it => it) == 1
    expect test_db.rows("select id from cell where is_new").size == 2
    expect test_db.rows("select id from cell where not is_new").size == 3
  })
}

// ## In the cell's own group

// Ann's key uploads these overnight, and Cy is another member of her group.
data Tray { uploads: List<Reply>, cy: TestClient }

fn upload_tray() -> Tray {
  Lab { admin, ann, .. } = set_up_lab()
  script = script_with(add_key(ann, password_of("ann")))
  uploads: List<Reply> = [
    upload(script, "oxides", "q1", quartz),
    upload(script, "oxides", "q2", [5.4052, 4.9134, 4.9134, 60.0, 90.0, 90.0]),
    upload(script, "oxides", "si", cube(5.431), centring: "F"),
  ]
  Tray { uploads, cy: add_person(admin, "cy", ["oxides"]).client }
}

test "every route shows a member the answers that a script's uploads got" {
  with_server(() => {
    Tray { uploads, cy } = upload_tray()
    expect uploads.map(reply => is_new(reply)) == [true, false, true]
    expect uploads.map(reply => fetched_answer(cy, reply)) == ["true", "false", "true"]
    expect answers_at(cy, "/cells?sort=sample") == "q1:true q2:false si:true"

    // The two are equally near, so either may come first.
    expect answers_at(cy, matches_path(quartz)) is "q1:true q2:false" | "q2:false q1:true"
  })
}

test "a filter and a sort can name whether a cell was new" {
  with_server(() => {
    cy = upload_tray().cy
    for (filter, expected) in [
      ("is_new = true", "q1 si"),
      ("is_new = false", "q2"),
      ("is_new = null", ""),
      (`is_new = true and lattice = "cubic_f"`, "si"),
      ("is_new = true and uploaded_at >= 2027-01-01", "q1 si"),
      ("is_new = true and uploaded_at >= 2028-01-01", ""),
    ] {
      expect samples_at(cy, "{filtered("/cells", filter)}&sort=sample") == expected
      expect count_of(cy, filter) == expected.words().count()
    }

    for limit in [1, 100] {
      expect samples_at(cy, "/cells?sort=is_new,-volume&limit={limit}") == "q2 q1 si"
    }

    for path in ["/cells", "/cells/count"] {
      expect cy.get(filtered(path, `is_new = "yes"`)).status() == 400
    }
  })
}

test "a later upload that matches doesn't alter an answer, and nor does a restart" {
  with_server(() => {
    ann = set_up_lab().ann
    for at, edge in [10.0, 10.28, 10.14] { _ = upload(ann, "oxides", "{at}", cube(edge)) }
    expect ann.get(matches_path(cube(10.14))).int_at("items.size") == 3
    expect answers_at(ann, "/cells?sort=sample") == "0:true 1:true 2:false"

    kill()
    start([])
    expect answers_at(ann, "/cells?sort=sample") == "0:true 1:true 2:false"
  })
}

test "the daily pass doesn't alter an answer, even when it publishes an earlier match" {
  with_server(() => {
    Lab { admin, ann, bo, .. } = set_up_lab()
    cy = add_person(admin, "cy", ["metals"]).client
    of_oxides = upload(ann, "oxides", "first", quartz, "2027-03-01")
    of_metals = upload(cy, "metals", "second", quartz)
    expect is_new(of_oxides) and is_new(of_metals)

    move_clock(16h)
    expect becomes_true(1m, () => samples_at(bo, "/cells?sort=") == "first")
    expect fetched_answer(ann, of_oxides) == "true" and fetched_answer(cy, of_metals) == "true"

    of_proteins = upload(bo, "proteins", "third", quartz)
    expect not is_new(of_proteins) and fetched_answer(bo, of_proteins) == "false"
  })
}

test "a retried upload is still new, in both replies and as it's stored" {
  with_server(() => {
    ann = set_up_lab().ann
    for _ in 0..2 {
      expect is_new(upload(ann.with_header("idempotency-key", "k"), "oxides", "quartz", quartz))
    }

    expect answers_at(ann, "/cells") == "quartz:true"
  })
}

test "an upload can't say whether it's new" {
  with_server(() => {
    ann = set_up_lab().ann
    fields = `"group":"oxides","sample":"quartz","embargo_until":"2030-01-01",`
      + `"a":4.9134,"b":4.9134,"c":5.4052,"alpha":90,"beta":90,"gamma":120`
    for answer in ["true", "false", "null"] {
      expect ann.post("/cells", "\{{fields},\"is_new\":{answer}}").status() == 400
    }

    expect ann.get("/cells/count").int_at("count") == 0
    expect is_new(ann.post("/cells", "\{{fields}}"))
  })
}

// ## Cells that an earlier build stored

const old_quartz = CellRow {
  id: "0b6c1d52-7e0a-4f83-8c19-a4d2e95f3b67",
  sample: "old",
  numbers: quartz,
  volume: 113.007,
  lattice: "hexagonal_p",
  uploaded_at: "2027-01-05 12:00Z",
  embargo_until: "2027-03-01",
  sent: `{"a":4.9134,"b":4.9134,"c":5.4052,"alpha":90,"beta":90,"gamma":120,"centring":"P"}`,
}

test "a cell from before answers were kept shows null, which sorts after false and true" {
  with_old_cells(before_is_new, [old_quartz], () => {
    Lab { ann, bo, .. } = set_up_lab()
    numbers = `"a":4.9134,"b":4.9134,"c":5.4052,"alpha":90,"beta":90,"gamma":120`
    expect ann.get("/cells").json_at("items.0")
      == `{"id":"0b6c1d52-7e0a-4f83-8c19-a4d2e95f3b67","group":"oxides","sample":"old",`
        + numbers
        + `,"volume":113.007,"lattice":"hexagonal_p","uploaded_at":"2027-01-05T12:00:00.000Z",`
        + `"embargo_until":"2027-03-01","published_at":null,"sent":{`
        + numbers
        + `,"centring":"P"},"is_new":null,"conventional":{`
        + numbers
        + `,"centring":"P","volume":113.007}}`

    _ = upload(ann, "oxides", "again", quartz)
    _ = upload(ann, "oxides", "cube", cube(10.0))
    expect count_of(ann, "is_new = null") == 1 and count_of(ann, "is_new != true") == 2
    for limit in [1, 100] {
      expect samples_at(ann, "/cells?sort=is_new&limit={limit}") == "again cube old"
      expect samples_at(ann, "/cells?sort=-is_new&limit={limit}") == "old cube again"
    }

    move_clock(16h)
    expect becomes_true(1m, () => samples_at(bo, "/cells?sort=") == "old")
    expect answers_at(ann, "/cells?sort=is_new") == "again:false cube:true old:null"
  })
}

// ## In other groups

// "twin" matches nothing that Bo can see, so its false would tell him of "secret".
test "a published cell's answer is shown only to those who are in its group at the time" {
  with_server(() => {
    Lab { admin, ann, ann_id, bo } = set_up_lab()
    _ = upload(ann, "oxides", "secret", quartz)
    twin = upload(ann, "oxides", "twin", quartz, "2027-03-01")
    alone = upload(ann, "oxides", "alone", lysozyme, "2027-03-01")
    _ = upload(bo, "proteins", "own", cube(10.0))
    move_clock(16h)
    expect becomes_true(1m, () => samples_at(admin, "/cells?sort=sample") == "alone twin")

    expect answers_at(ann, "/cells?sort=sample") == "alone:true secret:true twin:false"
    expect answers_at(bo, "/cells?sort=sample") == "alone:null own:true twin:null"
    expect answers_at(admin, "/cells?sort=sample") == "alone:null twin:null"
    expect answers_at(bo, matches_path(quartz)) == "twin:null"
    expect fetched_answer(bo, twin) == "null" and fetched_answer(bo, alone) == "null"
    expect ["true", "false", "null"].map(value => count_of(bo, "is_new = {value}")) == [1, 0, 2]
    expect samples_at(bo, "/cells?sort=is_new,sample&limit=1") == "own alone twin"
    expect samples_at(bo, "/cells?sort=-is_new,sample&limit=1") == "alone twin own"

    expect admin.put("/groups/proteins/members/{ann_id}", "").status() == 204
    expect answers_at(ann, "/cells?sort=sample") == "alone:true own:true secret:true twin:false"
    expect admin.delete("/groups/oxides/members/{ann_id}").status() == 204
    expect answers_at(ann, "/cells?sort=sample") == "alone:null own:true twin:null"
  })
}
