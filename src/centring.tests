// What each letter means, and which are refused, on the real server.
import server/scenarios { start }
import ./lab {
  box, calcite, conventional_of, cube, is_new, matches_path, send, set_up_lab, type_and_volume,
}
import ./main { with_server }

with main

test "R needs each angle to be within 1° of 90, 90 and 120, and the other letters don't" {
  with_server(() => {
    ann = set_up_lab().ann
    for at in 3..6 {
      for (error, is_taken) in [(-1.1, false), (-1.0, true), (1.0, true), (1.1, false)] {
        var numbers = calcite
        numbers[at] += error
        expect send(ann, numbers, "R").status() == if is_taken { 201 } else { 400 }
        expect ann.get(matches_path(numbers, "R")).status() == if is_taken { 200 } else { 400 }
      }
    }

    for letter in ["P", "A", "B", "C", "I", "F"] {
      expect is_new(send(ann, [7.0, 9.0, 12.0, 71.0, 83.0, 104.0], letter))
    }
  })
}

test "A, B and C each centre their own face" {
  with_server(() => {
    ann = set_up_lab().ann
    replies = [
      send(ann, box(7.0, 9.0, 5.0), "A"),
      send(ann, box(5.0, 7.0, 9.0), "B"),
      send(ann, box(9.0, 5.0, 7.0), "C"),
    ]
    for at, reply in replies {
      expect is_new(reply) == (at == 0) and type_and_volume(reply) == "orthorhombic_c 157.5"
      expect conventional_of(reply) == "5 9 7 90 90 90 C"
      expect reply.json_at("cell.conventional.volume") == "315"
    }

    expect is_new(send(ann, box(5.0, 7.0, 9.0), "C"))
  })
}

test "a bad centring is refused, and so is one that puts points under 1 Å apart" {
  with_server(() => {
    ann = set_up_lab().ann
    for letter in ["f", "p", "H", "", " F", "FF", "null"] {
      expect send(ann, cube(5.431), letter).status() == 400
      expect ann.get(matches_path(cube(5.431), letter.percent_encode())).status() == 400
    }

    start = `{"group":"oxides","sample":"x","embargo_until":"2030-01-01",`
      + `"a":5,"b":5,"c":5,"alpha":90,"beta":90,"gamma":90,`
    for end in [`"centring":null}`, `"centring":5}`, `"centring":{"F":[]}}`, `"centering":"F"}`] {
      expect ann.post("/cells", start + end).status() == 400
    }

    for flat in [send(ann, cube(1.4), "F"), ann.get(matches_path(cube(1.4), "F"))] {
      expect flat.status() == 400 and flat.text_at("code") == "flat_cell"
    }

    // Its primitive edges would be under the limit, but that's on the lengths as they're sent.
    expect send(ann, cube(5000.1), "F").status() == 400
    expect ann.get("/cells/count").int_at("count") == 0

    expect send(ann, cube(1.42), "F").status() == 201
    expect ann.post("/cells", start + `"centring":"F"}`).status() == 201
  })
}
