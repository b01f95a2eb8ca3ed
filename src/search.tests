// Searches for matches on the real server. matching.tests compares two cells without it, and
// was_new.tests has the searches that an upload makes.
import server/scenarios { anonymous, becomes_true, move_clock }
import ./cell_rows { CellRow }
import ./lab {
  Lab, box, calcite, cell_at, conventional_of, cube, hexagonal, is_new, matches_path, numbers_in,
  quartz, rhombohedron, samples_at, send, set_up_lab, type_and_volume, upload,
}
import ./main { before_sent, with_old_cells, with_server }
import ./samples { Numbers }

with main

fn triclinic(a: F64, gamma: F64 = 105.0) -> Numbers { [a, 12.0, 15.0, 95.0, 100.0, gamma] }

test "a match is found in any setting, within the tolerance given, and nearest first" {
  with_server(() => {
    Lab { ann, bo, .. } = set_up_lab()
    _ = upload(ann, "oxides", "warm", [4.9634, 4.9634, 5.4552, 90.0, 90.0, 120.0])
    _ = upload(ann, "oxides", "cold", [4.8634, 4.8634, 5.3552001, 90.0, 90.0, 120.0])
    _ = upload(ann, "oxides", "skewed", [4.91, 4.92, 5.4052, 89.9, 89.8, 60.1])
    _ = upload(ann, "oxides", "exact", quartz)
    _ = upload(ann, "oxides", "square", [4.9134, 4.9134, 5.4053, 90.0, 90.0, 90.0])
    _ = upload(ann, "oxides", "far", [4.9134, 4.9134, 5.6, 90.0, 90.0, 120.0])

    path = matches_path([5.4052, 4.9134, 4.9134, 60.0, 90.0, 90.0])
    expect ann.get(path).json_at("reduced")
      == `{"a":4.9134,"b":4.9134,"c":5.4052,"alpha":90,"beta":90,"gamma":120}`
    expect samples_at(ann, path) == "exact skewed cold warm"
    expect samples_at(ann, "{path}&length_tolerance=0&angle_tolerance=0") == "exact"
    expect samples_at(ann, "{path}&length_tolerance=0.049") == "exact skewed"
    expect samples_at(ann, "{path}&length_tolerance=0.2&angle_tolerance=0.1")
      == "exact cold warm far"
    expect samples_at(ann, "{path}&length_tolerance=5000&angle_tolerance=180&limit=2")
      == "exact square skewed cold warm far"
    expect samples_at(bo, "{path}&length_tolerance=5000&angle_tolerance=180") == ""

    hidden_id = ann.get(path).text_at("items.0.id")
    for bad in [
      "length_tolerance=-1",
      "length_tolerance=",
      "angle_tolerance=NaN",
      "after=x",
      "after={hidden_id}",
    ] {
      expect bo.get("{path}&{bad}").status() == 400
    }

    expect ann.get("/matches?a=5").status() == 400 and anonymous().get(path).status() == 401
  })
}

test "pages of matches skip and repeat nothing, among ties and long runs that don't match" {
  with_server(() => {
    ann = set_up_lab().ann
    for n in 0..30 {
      alpha = if n % 10 < 8 { 100.0 } else { 90.0 }
      _ = upload(ann, "oxides", "{n}", [5.0, 6.0, 7.0 + F64(n / 10) / 100.0, alpha, 90.0, 90.0])
    }

    path = matches_path([5.0, 6.0, 7.0, 90.0, 90.0, 90.0])
    whole = samples_at(ann, path)
    expect whole.split(' ').filter_map(name => name.to_int()).sorted() == [8, 9, 18, 19, 28, 29]
    for limit in 1..=6 { expect samples_at(ann, "{path}&limit={limit}") == whole }
    expect not ann.get("{path}&limit=6").body.contains(`"next":`)
  })
}

// ## Tolerances

test "a search that gives no tolerance allows 0.05 Å plus 1% of the shorter length" {
  with_server(() => {
    Lab { ann, bo, .. } = set_up_lab()
    _ = upload(ann, "oxides", "short", triclinic(10.0))
    expect samples_at(ann, matches_path(triclinic(10.15))) == "short"
    expect samples_at(ann, matches_path(triclinic(10.151))) == ""
    expect samples_at(ann, matches_path(triclinic(10.0, gamma: 105.6))) == ""
    expect samples_at(ann, "{matches_path(triclinic(10.15))}&angle_tolerance=0") == "short"
    expect samples_at(ann, "{matches_path(triclinic(10.15))}&length_tolerance=0.05") == ""

    _ = upload(bo, "proteins", "long", triclinic(10.15))
    _ = upload(bo, "proteins", "too long", triclinic(10.151))
    expect samples_at(bo, matches_path(triclinic(10.0))) == "long"
  })
}

test "a tolerance of 0 still allows a length 0.00001 Å for rounding, and no more" {
  with_server(() => {
    ann = set_up_lab().ann
    _ = upload(ann, "oxides", "stored", triclinic(10.0))
    exactly = "length_tolerance=0&angle_tolerance=0"
    expect samples_at(ann, "{matches_path(triclinic(10.00001))}&{exactly}") == "stored"
    expect samples_at(ann, "{matches_path(triclinic(10.00002))}&{exactly}") == ""
  })
}

test "a search's percent is what it gives, or else 0 if it gives a length tolerance" {
  with_server(() => {
    ann = set_up_lab().ann
    _ = upload(ann, "oxides", "first", hexagonal(100.0, 130.0, 120.0))
    path = matches_path(hexagonal(100.0, 130.0, 120.1))
    for (within, expected) in [
      ("length_tolerance=0.05", ""),
      ("length_percent=0", ""),
      ("length_tolerance=0.05&length_percent=0.2", "first"),
      ("length_percent=0.11", "first"),
      ("length_tolerance=0&length_percent=0.11", ""),
      ("length_tolerance=5000&length_percent=100", "first"),
    ] {
      expect samples_at(ann, "{path}&{within}") == expected
    }

    for bad in ["-1", "101", "100.001", "wide", "NaN", "inf", ""] {
      expect ann.get("{path}&length_percent={bad}").status() == 400
    }
  })
}

test "a search's percent applies in another setting too" {
  with_server(() => {
    ann = set_up_lab().ann
    _ = upload(ann, "oxides", "sucrose", [7.763, 8.711, 10.863, 90.01, 102.94, 90.01])
    path = matches_path([7.85, 8.8, 10.98, 89.99, 102.94, 90.01])
    expect ann.get(path).json_at("reduced.beta") == "77.06"
    expect samples_at(ann, path) == "sucrose"
    expect samples_at(ann, "{path}&length_percent=0") == ""
  })
}

// Each length in turn is as short and as long as it may be, and then 0.001 Å more so.
test "a search lists the shortest and the longest cells that agree, at any percent" {
  (within, sought, shortest, longest) = each(
    ("", [10.15, 101.05, 1010.05], [10.0, 100.0, 1000.0], [10.3015, 102.1105, 1020.2005]),
    (
      "&length_tolerance=0&length_percent=0.1",
      [10.01, 100.1, 1001.0],
      [10.0, 100.0, 1000.0],
      [10.02001, 100.2001, 1002.001],
    ),
    (
      "&length_tolerance=2&length_percent=100",
      [10.0, 100.0, 1000.0],
      [4.0, 49.0, 499.0],
      [22.0, 202.0, 2002.0],
    ),
  )
  with_server(() => {
    ann = set_up_lab().ann
    numbers = [sought[0], sought[1], sought[2], 90.0, 90.0, 90.0]
    for at in 0..3 {
      for (sample, length) in [
        ("short", shortest[at]),
        ("long", longest[at]),
        ("too-short", shortest[at] - 0.001),
        ("too-long", longest[at] + 0.001),
      ] {
        var stored = copy numbers
        stored[at] = length
        expect upload(ann, "oxides", sample, stored).status() == 201
      }
    }

    expect samples_at(ann, "{matches_path(numbers)}{within}&limit=2")
      == "short long short long short long"
  })
}

test "a centred cell is found at exactly the length tolerance, whichever is stored" {
  (shorter, longer) = (box(7.453, 47.598, 54.249), box(7.503, 47.598, 54.249))
  (stored, sought) = each((shorter, longer), (longer, shorter))
  with_server(() => {
    ann = set_up_lab().ann
    _ = send(ann, stored, "I", "stored")
    expect samples_at(ann, "{matches_path(sought, "I")}&length_tolerance=0.05") == "stored"
    expect samples_at(ann, "{matches_path(sought, "I")}&length_tolerance=0.0499") == ""
  })
}

// ## Centred cells

test "silicon as it's published is the same as its primitive cell" {
  with_server(() => {
    ann = set_up_lab().ann
    published = send(ann, cube(5.431), "F", "published")
    expect is_new(published) and type_and_volume(published) == "cubic_f 40.048"
    expect numbers_in(published).map(number => number.to_fixed(4)).join(" ")
      == "3.8403 3.8403 3.8403 60.0000 60.0000 60.0000"
    expect published.json_at("cell.sent")
      == `{"a":5.431,"b":5.431,"c":5.431,"alpha":90,"beta":90,"gamma":90,"centring":"F"}`
    expect conventional_of(published) == "5.431 5.431 5.431 90 90 90 F"

    primitive = send(ann, rhombohedron(3.8403, 60.0), sample: "primitive")
    expect not is_new(primitive)
    expect cell_at(primitive, "cell.sent") == "3.8403 3.8403 3.8403 60 60 60 P"
    expect primitive.json_at("cell.conventional")
      == `{"a":5.431,"b":5.431,"c":5.431,"alpha":90,"beta":90,"gamma":90,"centring":"F",`
        + `"volume":160.192}`

    uncentred = send(ann, cube(5.431), sample: "uncentred")
    expect is_new(uncentred) and uncentred.text_at("cell.lattice") == "cubic_p"

    expect samples_at(ann, matches_path(cube(5.431), "F")) == "published primitive"
    expect samples_at(ann, matches_path(cube(5.431), "P")) == "uncentred"
    expect samples_at(ann, matches_path(cube(5.431))) == "uncentred"
  })
}

test "a monoclinic cell is the same with C as in its setting with I" {
  with_server(() => {
    ann = set_up_lab().ann
    with_c = send(ann, [20.5, 7.43, 15.02, 90.0, 123.4, 90.0], "C")
    expect type_and_volume(with_c) == "monoclinic_c 954.97"
    expect conventional_of(with_c) == "20.5 7.43 15.02 90 123.4 90 C"
    expect with_c.json_at("cell.conventional.volume") == "1909.941"

    other_setting = [15.02, 7.43, 17.517, 90.0, 102.312, 90.0]
    with_i = send(ann, other_setting, "I")
    expect not is_new(with_i) and conventional_of(with_i) == "20.4997 7.43 15.02 90 123.4 90 C"
    expect is_new(send(ann, other_setting, "C"))
  })
}

test "a cell on hexagonal axes with R is found by its rhombohedral axes with P" {
  with_server(() => {
    ann = set_up_lab().ann
    uploaded = send(ann, calcite, "R", "calcite")
    expect type_and_volume(uploaded) == "rhombohedral_r 122.593"
    expect conventional_of(uploaded) == "4.989 4.989 17.062 90 90 120 R"

    axes = rhombohedron(6.375, 46.07)
    expect samples_at(ann, matches_path(axes)) == "calcite"
    found = ann.get(matches_path(axes))
    expect found.text_at("lattice") == "rhombohedral_r"
    expect cell_at(found, "conventional") == "4.989 4.989 17.0615 90 90 120 R"

    for refused in [ann.get(matches_path(axes, "R")), send(ann, axes, "R")] {
      expect refused.status() == 400 and refused.contains("Send rhombohedral axes as P.")
    }
  })
}

test "a second measurement of a centred cell is found, though a reduced angle has moved" {
  with_server(() => {
    ann = set_up_lab().ann
    (first, second) = (box(80.0, 80.0, 100.0), box(80.6, 80.6, 99.5))
    expect is_new(send(ann, first, "I", "first"))

    less_symmetric = matches_path(box(80.6, 80.5, 99.5), "I")
    expect ann.get(less_symmetric).text_at("lattice") == "orthorhombic_i"
    for (path, expected) in [
      (matches_path(second, "I"), "first"),
      (less_symmetric, "first"),
      (matches_path([75.6521, 75.6521, 75.6521, 115.6237, 115.6237, 97.7635], "P"), "first"),
      ("{matches_path(second, "I")}&length_tolerance=0.6", "first"),
      ("{matches_path(second, "I")}&length_tolerance=0.5", ""),
      (matches_path(box(80.9, 80.9, 99.5), "I"), ""),
      (matches_path(first, "P"), ""),
      (matches_path(first, "F"), ""),
    ] {
      expect samples_at(ann, path) == expected
    }

    expect not is_new(send(ann, second, "I", "second"))
    expect samples_at(ann, matches_path(first, "I")) == "first second"
  })
}

test "another group finds a centred cell in neither form until it's published" {
  with_server(() => {
    Lab { ann, bo, .. } = set_up_lab()
    uploaded = upload(ann, "oxides", "iron", cube(2.8665), "2027-03-01", "I")
    paths = [matches_path(cube(2.8665), "I"), matches_path(rhombohedron(2.4825, 109.47))]
    for path in paths { expect samples_at(bo, path) == "" }

    _ = upload(ann, "oxides", "silicon", cube(5.431), centring: "F")
    expect is_new(upload(bo, "proteins", "sand", rhombohedron(3.8403, 60.0)))

    move_clock(16h)
    expect becomes_true(1m, () => samples_at(bo, "/cells?sort=sample") == "iron sand")
    for path in paths {
      expect samples_at(bo, path) == "iron"
      for field in ["sent", "conventional"] {
        expect bo.get(path).json_at("items.0.{field}") == uploaded.json_at("cell.{field}")
      }
    }
  })
}

const old_proteins: List<CellRow> = [
  CellRow {
    sample: "old",
    numbers: [61.03277808, 61.03277808, 120.0, 90.0, 90.0, 110.0159596],
    volume: 420000.0,
    lattice: "orthorhombic_c",
  },
  CellRow {
    sample: "old",
    numbers: [60.0, 69.46221995, 69.46221995, 60.51287433, 81.37344248, 81.37344248],
    volume: 248171.554,
    lattice: "monoclinic_c",
  },
]

// Those are (70, 100, 120, 90, 90, 90) C and (120, 70, 60, 90, 100, 90) C.
test "a cell that was stored earlier is found by its conventional cell, but only by its group" {
  with_old_cells(before_sent, old_proteins, () => {
    Lab { ann, bo, .. } = set_up_lab()
    for again in [[70.6, 99.2, 120.0, 90.0, 90.0, 90.0], [119.0, 70.6, 60.0, 90.0, 100.0, 90.0]] {
      expect not is_new(upload(ann, "oxides", "ann's", again, centring: "C"))
      expect is_new(upload(bo, "proteins", "bo's", again, centring: "C"))
      expect samples_at(ann, matches_path(again, "C")) == "ann's old"
      expect samples_at(bo, matches_path(again, "C")) == "bo's"
    }
  })
}

// ## Known limits

// README.md lists these. Each has a parameter with which it's found.
test "a pair that's known to be missed at the usual tolerance is found at a wider one" {
  (one, other, letter, wider): (Numbers, Numbers, Str, Str) = each(
    (box(80.0, 80.0, 100.0), [80.6, 80.6, 99.5, 90.0, 90.0, 90.3], "I", "angle_tolerance=1"),
    (box(100.0, 100.0, 90.0), box(99.3, 99.4, 90.8), "I", "angle_tolerance=1"),
    (
      [100.0, 70.0, 90.0, 90.0, 120.0, 90.0],
      [100.9, 70.6, 90.8, 90.0, 119.6, 90.0],
      "C",
      "length_percent=2",
    ),
    (
      [50.0, 50.0, 60.0, 91.2, 97.0, 120.2],
      [50.0, 50.0, 60.0, 91.6, 97.4, 120.2],
      "P",
      "angle_tolerance=1",
    ),
    (
      [5.0, 6.0, 30.0, 91.0, 92.0, 100.0],
      [5.0, 6.0, 30.0, 91.0, 92.0, 99.5],
      "I",
      "angle_tolerance=0.5001",
    ),
  )
  (stored, sought) = each((one, other), (other, one))
  with_server(() => {
    ann = set_up_lab().ann
    _ = send(ann, stored, letter, "stored")
    expect samples_at(ann, matches_path(sought, letter)) == ""
    expect samples_at(ann, "{matches_path(sought, letter)}&{wider}") == "stored"
    expect is_new(send(ann, sought, letter))
  })
}
