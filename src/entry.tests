// How the real server shows a stored cell: its type, its volume and its conventional cell.
import server/scenarios { becomes_true, move_clock }
import ./cell_rows { CellRow }
import ./lab {
  Lab, box, cell_at, conventional_of, matches_path, rhombohedron, samples_at, send, set_up_lab,
  upload,
}
import ./main { before_sent, with_old_cells, with_server }

with main

test "every route shows the same conventional cell, even one that's longer than 5,000 Å" {
  with_server(() => {
    ann = set_up_lab().ann
    largest = rhombohedron(5000.0, 60.0)
    uploaded = send(ann, largest)
    expect conventional_of(uploaded) == "7071.0678 7071.0678 7071.0678 90 90 90 F"

    shown = uploaded.json_at("cell")
    expect ann.get("/cells/{uploaded.text_at("cell.id")}").body == shown
    expect ann.get("/cells").json_at("items.0") == shown

    found = ann.get(matches_path(largest))
    expect found.json_at("items.0") == shown
    expect found.json_at("conventional") == uploaded.json_at("cell.conventional")
  })
}

test "both volumes are rounded to 0.001 Å³, each from its own cell's edges" {
  with_server(() => {
    ann = set_up_lab().ann
    for (numbers, letter, reduced, conventional) in [
      ([7.1262, 7.852, 5.5724, 89.99, 101.11, 106.03], "P", "293.598", "293.598"),
      ([10.4646, 12.866, 24.486, 90.0, 90.0, 90.0], "F", "824.184", "3296.735"),
      ([4.7589, 4.7589, 12.991, 90.0, 90.0, 120.0], "R", "84.931", "254.792"),
    ] {
      reply = upload(ann, "oxides", "x", numbers, centring: letter)
      expect reply.json_at("cell.volume") == reduced
      expect reply.json_at("cell.conventional.volume") == conventional
    }
  })
}

test "a cell that's exactly 0.2° or 0.02 Å out has its type, and one that's further out doesn't" {
  with_server(() => {
    ann = set_up_lab().ann
    for (numbers, letter, expected) in [
      ([5.431, 5.431, 5.431, 90.0, 90.0, 90.2], "F", "cubic_f"),
      ([5.431, 5.431, 5.431, 90.0, 90.0, 90.21], "F", "tetragonal_i"),
      (box(5.64, 5.64, 5.66), "F", "cubic_f"),
      (box(5.64, 5.64, 5.661), "F", "tetragonal_i"),
      ([9.746, 8.899, 5.251, 90.2, 105.63, 90.0], "C", "monoclinic_c"),
      ([9.746, 8.899, 5.251, 90.21, 105.63, 90.0], "C", "triclinic_p"),
      ([6.63, 6.63, 9.79, 90.0, 90.0, 120.2], "P", "hexagonal_p"),
      ([6.63, 6.63, 9.79, 90.0, 90.0, 120.21], "P", "orthorhombic_c"),
    ] {
      expect send(ann, numbers, letter).text_at("cell.lattice") == expected
      expect ann.get(matches_path(numbers, letter)).text_at("lattice") == expected
    }
  })
}

// ## Cells that an earlier build stored

const old_silicon = CellRow {
  id: "5e1f0c9a-3b7d-4c2e-9a41-0d6f8b2c7e35",
  sample: "silicon",
  numbers: rhombohedron(3.8403, 60.0),
  volume: 40.048,
  lattice: "cubic_f",
  uploaded_at: "2027-01-05 12:00Z",
  embargo_until: "2027-03-01",
}

test "a cell from before centring keeps all that it has, and is still found and published" {
  with_old_cells(before_sent, [old_silicon], () => {
    Lab { ann, bo, .. } = set_up_lab()
    path = "/cells/5e1f0c9a-3b7d-4c2e-9a41-0d6f8b2c7e35"
    expect ann.get(path).body
      == `{"id":"5e1f0c9a-3b7d-4c2e-9a41-0d6f8b2c7e35","group":"oxides","sample":"silicon",`
        + `"a":3.8403,"b":3.8403,"c":3.8403,"alpha":60,"beta":60,"gamma":60,"volume":40.048,`
        + `"lattice":"cubic_f","uploaded_at":"2027-01-05T12:00:00.000Z","embargo_until":"2027-03-01",`
        + `"published_at":null,"sent":null,"is_new":null,"conventional":{"a":5.431,"b":5.431,`
        + `"c":5.431,"alpha":90,"beta":90,"gamma":90,"centring":"F","volume":160.192}}`
    expect ann.get("/cells").json_at("items.0") == ann.get(path).body

    search = matches_path([5.431, 5.431, 5.431, 90.0, 90.0, 90.0], "F")
    expect samples_at(ann, search) == "silicon" and samples_at(bo, search) == ""

    move_clock(16h)
    expect becomes_true(1m, () => samples_at(bo, search) == "silicon")
    expect bo.get(path).json_at("sent") == "null"
  })
}

const old_cube = CellRow {
  sample: "cube",
  numbers: rhombohedron(3.8403, 60.0),
  volume: 40.048,
  lattice: "rhombohedral_r",
}

test "a conventional cell is of the type that was stored, even if another would be given today" {
  with_old_cells(before_sent, [old_cube], () => {
    reply = set_up_lab().ann.get("/cells")
    expect reply.text_at("items.0.lattice") == "rhombohedral_r"
    expect cell_at(reply, "items.0.conventional") == "3.8403 3.8403 9.4068 90 90 120 R"
  })
}
