// Uploads and searches for centred cells, on the real server.
import server/scenarios { start }
import ./lab {
  box, calcite, conventional_of, cube, is_new, matches_path, rhombohedron, send, set_up_lab,
  type_and_volume, upload,
}
import ./main { with_server }

with main

test "R needs each angle to be within 1° of 90, 90 and 120, and the other letters don't" {
  with_server(() => {
    ann = set_up_lab().ann
    for at in 3..6 {
      for (error, is_taken) in [(-1.1, false), (-1.0, true), (1.0, true), (1.1, false)] {
        var numbers = calcite
        numbers[at] += error
        expect send(ann, numbers, "R").status() == if is_taken { 201 } else { 400 }
        expect ann.get(matches_path(numbers, "R")).status() == if is_taken { 200 } else { 400 }
      }
    }

    for letter in ["P", "A", "B", "C", "I", "F"] {
      expect is_new(send(ann, [7.0, 9.0, 12.0, 71.0, 83.0, 104.0], letter))
    }
  })
}

test "A, B and C each centre their own face" {
  with_server(() => {
    ann = set_up_lab().ann
    replies = [
      send(ann, box(7.0, 9.0, 5.0), "A"),
      send(ann, box(5.0, 7.0, 9.0), "B"),
      send(ann, box(9.0, 5.0, 7.0), "C"),
    ]
    for at, reply in replies {
      expect is_new(reply) == (at == 0) and type_and_volume(reply) == "orthorhombic_c 157.5"
      expect conventional_of(reply) == "5 9 7 90 90 90 C"
      expect reply.json_at("cell.conventional.volume") == "315"
    }

    expect is_new(send(ann, box(5.0, 7.0, 9.0), "C"))
  })
}

test "a bad centring is refused, and so is one that puts points under 1 Å apart" {
  with_server(() => {
    ann = set_up_lab().ann
    for letter in ["f", "p", "H", "", " F", "FF", "null"] {
      expect send(ann, cube(5.431), letter).status() == 400
      expect ann.get(matches_path(cube(5.431), letter.percent_encode())).status() == 400
    }

    start = `{"group":"oxides","sample":"x","embargo_until":"2030-01-01",`
      + `"a":5,"b":5,"c":5,"alpha":90,"beta":90,"gamma":90,`
    for end in [`"centring":null}`, `"centring":5}`, `"centring":{"F":[]}}`, `"centering":"F"}`] {
      expect ann.post("/cells", start + end).status() == 400
    }

    for flat in [send(ann, cube(1.4), "F"), ann.get(matches_path(cube(1.4), "F"))] {
      expect flat.status() == 400 and flat.text_at("code") == "flat_cell"
    }

    // Its primitive edges would be under the limit, but that's on the lengths as they're sent.
    expect send(ann, cube(5000.1), "F").status() == 400
    expect ann.get("/cells/count").int_at("count") == 0

    expect send(ann, cube(1.42), "F").status() == 201
    expect ann.post("/cells", start + `"centring":"F"}`).status() == 201
  })
}

test "every route shows the same conventional cell, even one that's longer than 5,000 Å" {
  with_server(() => {
    ann = set_up_lab().ann
    largest = rhombohedron(5000.0, 60.0)
    uploaded = send(ann, largest)
    expect conventional_of(uploaded) == "7071.0678 7071.0678 7071.0678 90 90 90 F"

    shown = uploaded.json_at("cell")
    expect ann.get("/cells/{uploaded.text_at("cell.id")}").body == shown
    expect ann.get("/cells").json_at("items.0") == shown

    found = ann.get(matches_path(largest))
    expect found.json_at("items.0") == shown
    expect found.json_at("conventional") == uploaded.json_at("cell.conventional")
  })
}

test "both volumes are rounded to 0.001 Å³, each from its own cell's edges" {
  with_server(() => {
    ann = set_up_lab().ann
    for (numbers, letter, reduced, conventional) in [
      ([7.1262, 7.852, 5.5724, 89.99, 101.11, 106.03], "P", "293.598", "293.598"),
      ([10.4646, 12.866, 24.486, 90.0, 90.0, 90.0], "F", "824.184", "3296.735"),
      ([4.7589, 4.7589, 12.991, 90.0, 90.0, 120.0], "R", "84.931", "254.792"),
    ] {
      reply = upload(ann, "oxides", "x", numbers, centring: letter)
      expect reply.json_at("cell.volume") == reduced
      expect reply.json_at("cell.conventional.volume") == conventional
    }
  })
}

// ## At exactly the tolerance

test "a cell that's exactly 0.2° or 0.02 Å out has its type, and one that's further out doesn't" {
  with_server(() => {
    ann = set_up_lab().ann
    for (numbers, letter, expected) in [
      ([5.431, 5.431, 5.431, 90.0, 90.0, 90.2], "F", "cubic_f"),
      ([5.431, 5.431, 5.431, 90.0, 90.0, 90.21], "F", "tetragonal_i"),
      (box(5.64, 5.64, 5.66), "F", "cubic_f"),
      (box(5.64, 5.64, 5.661), "F", "tetragonal_i"),
      ([9.746, 8.899, 5.251, 90.2, 105.63, 90.0], "C", "monoclinic_c"),
      ([9.746, 8.899, 5.251, 90.21, 105.63, 90.0], "C", "triclinic_p"),
      ([6.63, 6.63, 9.79, 90.0, 90.0, 120.2], "P", "hexagonal_p"),
      ([6.63, 6.63, 9.79, 90.0, 90.0, 120.21], "P", "orthorhombic_c"),
    ] {
      expect send(ann, numbers, letter).text_at("cell.lattice") == expected
      expect ann.get(matches_path(numbers, letter)).text_at("lattice") == expected
    }
  })
}
