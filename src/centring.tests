// Uploads and searches for centred cells, on the real server.
import server/scenarios { Reply, TestClient, becomes_true, move_clock }
import ./lab {
  Lab, cell_at, cube, is_new, matches_path, numbers_in, samples_at, set_up_lab, upload,
}
import ./main { with_server }
import ./samples { Numbers }

with main

fn box(a: F64, b: F64, c: F64) -> Numbers { [a, b, c, 90.0, 90.0, 90.0] }
fn rhombohedron(a: F64, angle: F64) -> Numbers { [a, a, a, angle, angle, angle] }

fn send(client: TestClient, numbers: Numbers, centring: Str? = none, sample: Str = "x") -> Reply {
  upload(client, "oxides", sample, numbers, centring: centring)
}

fn type_and_volume(reply: Reply) -> Text {
  "{reply.text_at("cell.lattice")} {reply.json_at("cell.volume")}"
}

fn conventional_of(reply: Reply) -> Text { cell_at(reply, "cell.conventional") }

test "silicon as it's published is the same as its primitive cell" {
  with_server(() => {
    ann = set_up_lab().ann
    published = send(ann, cube(5.431), "F", "published")
    expect is_new(published) and type_and_volume(published) == "cubic_f 40.048"
    expect numbers_in(published).map(number => number.to_fixed(4)).join(" ")
      == "3.8403 3.8403 3.8403 60.0000 60.0000 60.0000"
    expect published.json_at("cell.sent")
      == `{"a":5.431,"b":5.431,"c":5.431,"alpha":90,"beta":90,"gamma":90,"centring":"F"}`
    expect conventional_of(published) == "5.431 5.431 5.431 90 90 90 F"

    primitive = send(ann, rhombohedron(3.8403, 60.0), sample: "primitive")
    expect not is_new(primitive)
    expect cell_at(primitive, "cell.sent") == "3.8403 3.8403 3.8403 60 60 60 P"
    expect primitive.json_at("cell.conventional")
      == `{"a":5.431,"b":5.431,"c":5.431,"alpha":90,"beta":90,"gamma":90,"centring":"F",`
        + `"volume":160.192}`

    uncentred = send(ann, cube(5.431), sample: "uncentred")
    expect is_new(uncentred) and uncentred.text_at("cell.lattice") == "cubic_p"

    expect samples_at(ann, matches_path(cube(5.431), "F")) == "published primitive"
    expect samples_at(ann, matches_path(cube(5.431), "P")) == "uncentred"
    expect samples_at(ann, matches_path(cube(5.431))) == "uncentred"
  })
}

test "a monoclinic cell is the same with C as in its setting with I" {
  with_server(() => {
    ann = set_up_lab().ann
    with_c = send(ann, [20.5, 7.43, 15.02, 90.0, 123.4, 90.0], "C")
    expect type_and_volume(with_c) == "monoclinic_c 954.97"
    expect conventional_of(with_c) == "20.5 7.43 15.02 90 123.4 90 C"
    expect with_c.json_at("cell.conventional.volume") == "1909.941"

    other_setting = [15.02, 7.43, 17.517, 90.0, 102.312, 90.0]
    with_i = send(ann, other_setting, "I")
    expect not is_new(with_i) and conventional_of(with_i) == "20.4997 7.43 15.02 90 123.4 90 C"
    expect is_new(send(ann, other_setting, "C"))
  })
}

const calcite: Numbers = [4.989, 4.989, 17.062, 90.0, 90.0, 120.0]

test "a cell on hexagonal axes with R is found by its rhombohedral axes with P" {
  with_server(() => {
    ann = set_up_lab().ann
    uploaded = send(ann, calcite, "R", "calcite")
    expect type_and_volume(uploaded) == "rhombohedral_r 122.593"
    expect conventional_of(uploaded) == "4.989 4.989 17.062 90 90 120 R"

    axes = rhombohedron(6.375, 46.07)
    expect samples_at(ann, matches_path(axes)) == "calcite"
    found = ann.get(matches_path(axes))
    expect found.text_at("lattice") == "rhombohedral_r"
    expect cell_at(found, "conventional") == "4.989 4.989 17.0615 90 90 120 R"

    for refused in [ann.get(matches_path(axes, "R")), send(ann, axes, "R")] {
      expect refused.status() == 400 and refused.contains("Send rhombohedral axes as P.")
    }
  })
}

test "R needs each angle to be within 1° of 90, 90 and 120, and the other letters don't" {
  with_server(() => {
    ann = set_up_lab().ann
    for at in 3..6 {
      for (error, is_taken) in [(-1.1, false), (-1.0, true), (1.0, true), (1.1, false)] {
        var numbers = calcite
        numbers[at] += error
        expect send(ann, numbers, "R").status() == if is_taken { 201 } else { 400 }
        expect ann.get(matches_path(numbers, "R")).status() == if is_taken { 200 } else { 400 }
      }
    }

    for letter in ["P", "A", "B", "C", "I", "F"] {
      expect is_new(send(ann, [7.0, 9.0, 12.0, 71.0, 83.0, 104.0], letter))
    }
  })
}

test "A, B and C each centre their own face" {
  with_server(() => {
    ann = set_up_lab().ann
    replies = [
      send(ann, box(7.0, 9.0, 5.0), "A"),
      send(ann, box(5.0, 7.0, 9.0), "B"),
      send(ann, box(9.0, 5.0, 7.0), "C"),
    ]
    for at, reply in replies {
      expect is_new(reply) == (at == 0) and type_and_volume(reply) == "orthorhombic_c 157.5"
      expect conventional_of(reply) == "5 9 7 90 90 90 C"
      expect reply.json_at("cell.conventional.volume") == "315"
    }

    expect is_new(send(ann, box(5.0, 7.0, 9.0), "C"))
  })
}

test "a bad centring is refused, and so is one that puts points under 1 Å apart" {
  with_server(() => {
    ann = set_up_lab().ann
    for letter in ["f", "p", "H", "", " F", "FF", "null"] {
      expect send(ann, cube(5.431), letter).status() == 400
      expect ann.get(matches_path(cube(5.431), letter.percent_encode())).status() == 400
    }

    start = `{"group":"oxides","sample":"x","embargo_until":"2030-01-01",`
      + `"a":5,"b":5,"c":5,"alpha":90,"beta":90,"gamma":90,`
    for end in [`"centring":null}`, `"centring":5}`, `"centring":{"F":[]}}`, `"centering":"F"}`] {
      expect ann.post("/cells", start + end).status() == 400
    }

    for flat in [send(ann, cube(1.4), "F"), ann.get(matches_path(cube(1.4), "F"))] {
      expect flat.status() == 400 and flat.text_at("code") == "flat_cell"
    }

    // Its primitive edges would be under the limit, but that's on the lengths as they're sent.
    expect send(ann, cube(5000.1), "F").status() == 400
    expect ann.get("/cells/count").int_at("count") == 0

    expect send(ann, cube(1.42), "F").status() == 201
    expect ann.post("/cells", start + `"centring":"F"}`).status() == 201
  })
}

test "another group finds a centred cell in neither form until it's published" {
  with_server(() => {
    Lab { ann, bo, .. } = set_up_lab()
    uploaded = upload(ann, "oxides", "iron", cube(2.8665), "2027-03-01", "I")
    paths = [matches_path(cube(2.8665), "I"), matches_path(rhombohedron(2.4825, 109.47))]
    for path in paths { expect samples_at(bo, path) == "" }

    _ = upload(ann, "oxides", "silicon", cube(5.431), centring: "F")
    expect is_new(upload(bo, "proteins", "sand", rhombohedron(3.8403, 60.0)))

    move_clock(16h)
    expect becomes_true(1m, () => samples_at(bo, "/cells?sort=sample") == "iron sand")
    for path in paths {
      expect samples_at(bo, path) == "iron"
      for field in ["sent", "conventional"] {
        expect bo.get(path).json_at("items.0.{field}") == uploaded.json_at("cell.{field}")
      }
    }
  })
}

test "every route shows the same conventional cell, even one that's longer than 5,000 Å" {
  with_server(() => {
    ann = set_up_lab().ann
    largest = rhombohedron(5000.0, 60.0)
    uploaded = send(ann, largest)
    expect conventional_of(uploaded) == "7071.0678 7071.0678 7071.0678 90 90 90 F"

    shown = uploaded.json_at("cell")
    expect ann.get("/cells/{uploaded.text_at("cell.id")}").body == shown
    expect ann.get("/cells").json_at("items.0") == shown

    found = ann.get(matches_path(largest))
    expect found.json_at("items.0") == shown
    expect found.json_at("conventional") == uploaded.json_at("cell.conventional")
  })
}

test "both volumes are rounded to 0.001 Å³, each from its own cell's edges" {
  with_server(() => {
    ann = set_up_lab().ann
    for (numbers, letter, reduced, conventional) in [
      ([7.1262, 7.852, 5.5724, 89.99, 101.11, 106.03], "P", "293.598", "293.598"),
      ([10.4646, 12.866, 24.486, 90.0, 90.0, 90.0], "F", "824.184", "3296.735"),
      ([4.7589, 4.7589, 12.991, 90.0, 90.0, 120.0], "R", "84.931", "254.792"),
    ] {
      reply = upload(ann, "oxides", "x", numbers, centring: letter)
      expect reply.json_at("cell.volume") == reduced
      expect reply.json_at("cell.conventional.volume") == conventional
    }
  })
}

// ## A second measurement

test "a second measurement of a centred cell is found, though a reduced angle has moved" {
  with_server(() => {
    ann = set_up_lab().ann
    (first, second) = (box(80.0, 80.0, 100.0), box(80.6, 80.6, 99.5))
    expect is_new(send(ann, first, "I", "first"))

    less_symmetric = matches_path(box(80.6, 80.5, 99.5), "I")
    expect ann.get(less_symmetric).text_at("lattice") == "orthorhombic_i"
    for (path, expected) in [
      (matches_path(second, "I"), "first"),
      (less_symmetric, "first"),
      (matches_path([75.6521, 75.6521, 75.6521, 115.6237, 115.6237, 97.7635], "P"), "first"),
      ("{matches_path(second, "I")}&length_tolerance=0.6", "first"),
      ("{matches_path(second, "I")}&length_tolerance=0.5", ""),
      (matches_path(box(80.9, 80.9, 99.5), "I"), ""),
      (matches_path(first, "P"), ""),
      (matches_path(first, "F"), ""),
    ] {
      expect samples_at(ann, path) == expected
    }

    expect not is_new(send(ann, second, "I", "second"))
    expect samples_at(ann, matches_path(first, "I")) == "first second"
  })
}

// ## At exactly the tolerance

test "a cell that's exactly 0.2° or 0.02 Å out has its type, and one that's further out doesn't" {
  with_server(() => {
    ann = set_up_lab().ann
    for (numbers, letter, expected) in [
      ([5.431, 5.431, 5.431, 90.0, 90.0, 90.2], "F", "cubic_f"),
      ([5.431, 5.431, 5.431, 90.0, 90.0, 90.21], "F", "tetragonal_i"),
      (box(5.64, 5.64, 5.66), "F", "cubic_f"),
      (box(5.64, 5.64, 5.661), "F", "tetragonal_i"),
      ([9.746, 8.899, 5.251, 90.2, 105.63, 90.0], "C", "monoclinic_c"),
      ([9.746, 8.899, 5.251, 90.21, 105.63, 90.0], "C", "triclinic_p"),
      ([6.63, 6.63, 9.79, 90.0, 90.0, 120.2], "P", "hexagonal_p"),
      ([6.63, 6.63, 9.79, 90.0, 90.0, 120.21], "P", "orthorhombic_c"),
    ] {
      expect send(ann, numbers, letter).text_at("cell.lattice") == expected
      expect ann.get(matches_path(numbers, letter)).text_at("lattice") == expected
    }
  })
}

test "a centred cell is found at exactly the length tolerance, whichever is stored" {
  (shorter, longer) = (box(7.453, 47.598, 54.249), box(7.503, 47.598, 54.249))
  (stored, sought) = each((shorter, longer), (longer, shorter))
  with_server(() => {
    ann = set_up_lab().ann
    _ = send(ann, stored, "I", "stored")
    expect samples_at(ann, "{matches_path(sought, "I")}&length_tolerance=0.05") == "stored"
    expect samples_at(ann, "{matches_path(sought, "I")}&length_tolerance=0.0499") == ""
  })
}

// ## Known limits

// README.md lists these. Each has a parameter with which it's found.
test "a pair that's known to be missed at the usual tolerance is found at a wider one" {
  (one, other, letter, wider): (Numbers, Numbers, Str, Str) = each(
    (box(80.0, 80.0, 100.0), [80.6, 80.6, 99.5, 90.0, 90.0, 90.3], "I", "angle_tolerance=1"),
    (box(100.0, 100.0, 90.0), box(99.3, 99.4, 90.8), "I", "angle_tolerance=1"),
    (
      [100.0, 70.0, 90.0, 90.0, 120.0, 90.0],
      [100.9, 70.6, 90.8, 90.0, 119.6, 90.0],
      "C",
      "length_percent=2",
    ),
    (
      [50.0, 50.0, 60.0, 91.2, 97.0, 120.2],
      [50.0, 50.0, 60.0, 91.6, 97.4, 120.2],
      "P",
      "angle_tolerance=1",
    ),
    (
      [5.0, 6.0, 30.0, 91.0, 92.0, 100.0],
      [5.0, 6.0, 30.0, 91.0, 92.0, 99.5],
      "I",
      "angle_tolerance=0.5001",
    ),
  )
  (stored, sought) = each((one, other), (other, one))
  with_server(() => {
    ann = set_up_lab().ann
    _ = send(ann, stored, letter, "stored")
    expect samples_at(ann, matches_path(sought, letter)) == ""
    expect samples_at(ann, "{matches_path(sought, letter)}&{wider}") == "stored"
    expect is_new(send(ann, sought, letter))
  })
}
