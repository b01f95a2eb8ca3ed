// What a filter may say, and what it means, on the real server.
import server/scenarios { TestClient, becomes_true, move_clock }
import ./cell_rows { CellRow, write_directly }
import ./lab { count_of, filtered, lysozyme, quartz, samples_at, set_up_lab, upload }
import ./main { with_server }

with main

// ## Fields, and the order of refusals

test "a list names a bad parameter first, then a bad type, a filter's field and a sort's" {
  with_server(() => {
    ann = set_up_lab().ann
    with_bad_type = filtered("/cells", `size = 1 and lattice = "cubic"`)
    for (path, message) in [
      ("{with_bad_type}&sort=color&x=1", "x: isn't a known parameter"),
      ("{with_bad_type}&sort=color", "cubic: isn't one of the 14 lattice types"),
      ("{filtered("/cells", "size = 1")}&sort=color", "there's no field named size"),
      ("/cells?sort=color", "there's no field named color"),
    ] {
      reply = ann.get(path)
      expect reply.status() == 400 and reply.text_at("error") == message
    }

    for filter in ["lattice = 5", "a = 2027-01-07", "uploaded_at in (2027-01-07, null)"] {
      expect ann.get(filtered("/cells", filter)).status() == 400
    }
  })
}

test "a list shows what was sent, but a filter or a sort can't name that" {
  with_server(() => {
    ann = set_up_lab().ann
    uploaded = upload(ann, "oxides", "lysozyme", lysozyme, centring: "I")
    expect ann.get("/cells").json_at("items.0") == uploaded.json_at("cell")

    // Each is refused just as a name that means nothing is.
    for name in ["sent", "sent.a", "centring", "conventional", "conventional.volume"] {
      for path in ["/cells?sort=X", "/cells?filter=X!%3Dnull", "/cells/count?filter=X%3Dnull"] {
        reply = ann.get(path.replace("X", name))
        unknown = ann.get(path.replace("X", "zz{name}"))
        expect reply.status() == 400 and reply.body == unknown.body.replace("zz", "")
      }
    }
  })
}

// ## Lattice types

fn refuses_type(client: TestClient, filter: Str, text: Str) -> Bool {
  ["/cells", "/cells/count"].all(path => {
    reply = client.get(filtered(path, filter))
    reply.status() == 400 and reply.text_at("error").contains(text)
  })
}

test "a filter that compares the lattice with something that isn't a type is refused" {
  with_server(() => {
    ann = set_up_lab().ann
    _ = upload(ann, "oxides", "quartz", quartz)
    expect refuses_type(ann, `lattice = "hexagonal"`, "hexagonal")
    expect refuses_type(ann, `not lattice in ("cubic_f", "cubic")`, "cubic")
    expect not refuses_type(ann, `not lattice in ("cubic_f", "cubic")`, "cubic_f")
    expect count_of(ann, `lattice = "hexagonal_p"`) == 1
    expect count_of(ann, `lattice starts_with "hexagonal"`) == 1
  })
}

test "wherever a filter asks if the lattice is some text, just the 14 types are taken" {
  // Each has the count of a registry with one cell, if the text is that cell's type and if it
  // isn't.
  shapes: List<(Str, Int, Int)> = [
    ("lattice = X", 1, 0),
    ("X = lattice", 1, 0),
    ("lattice != X", 0, 1),
    ("X != `lattice`", 0, 1),
    (`lattice in ("cubic_p", X)`, 1, 0),
    ("lattice not in (X)", 0, 1),
    ("true or lattice = X", 1, 1),
    ("a > 1 and not (b < 1 or not lattice in (X))", 1, 0),
  ]
  with_server(() => {
    ann = set_up_lab().ann
    _ = upload(ann, "oxides", "quartz", quartz)
    for (shape, if_same, if_not) in shapes {
      for lattice in Lattice.all {
        expect count_of(ann, shape.replace("X", "\"{lattice.name}\""))
          == if lattice == :hexagonal_p { if_same } else { if_not }
      }

      for text in ["hexagonal", "Hexagonal_P", "hexagonal_p ", "cubic_c", "cubic_%", "", "é"] {
        expect refuses_type(ann, shape.replace("X", "\"{text}\""), text)
      }
    }

    // These ask something else.
    for filter in [
      `lattice contains "gonal"`,
      `lattice like "hex%"`,
      `lattice > "cubic"`,
      `sample != "hexagonal"`,
      "lattice != sample",
      "lattice != null",
    ] {
      expect count_of(ann, filter) == 1
    }
  })
}

// ## Dates
// The clock starts on 2027-03-01, just after 09:00 UTC.

test "a date in a filter stands for its whole day" {
  with_server(() => {
    move_clock(-8h - 59m)
    ann = set_up_lab().ann
    _ = upload(ann, "oxides", "early", quartz, "2027-03-01")
    move_clock(23h + 58m)
    _ = upload(ann, "oxides", "late", quartz)
    move_clock(2m)
    _ = upload(ann, "oxides", "next", quartz)
    expect becomes_true(1m, () => count_of(ann, "published_at != null") == 1)

    expect ["=", "!=", "<", "<=", ">", ">="].map(
      sign => count_of(ann, "uploaded_at {sign} 2027-03-01")
    ) == [2, 1, 0, 2, 1, 3]
    expect count_of(ann, "2027-03-01 < uploaded_at") == 1
    expect count_of(ann, "uploaded_at in (2027-03-02, 2027-03-05)") == 1
    expect count_of(ann, "uploaded_at <= 2027-03-01T12:00:00Z") == 1
    expect count_of(ann, "published_at = 2027-03-02") == 1
    expect count_of(ann, "published_at != 2027-03-02") == 2
  })
}

test "an embargo date that's compared with a time is the midnight that begins its day" {
  with_server(() => {
    ann = set_up_lab().ann
    _ = upload(ann, "oxides", "quartz", quartz, "2030-01-01")
    for (comparison, count) in [
      ("= 2030-01-01", 1),
      ("= 2030-01-01T00:00:00Z", 1),
      ("< 2030-01-01T12:00:00Z", 1),
      ("<= 2029-12-31", 0),
      ("= 2030-01-01T12:00:00Z", 0),
      (">= 2030-01-01T12:00:00Z", 0),
    ] {
      expect count_of(ann, "embargo_until {comparison}") == count
    }
  })
}

// A day's first and last microseconds, and its neighbors'. Those that are marked are published.
const moments: [(Str, Bool)] = [
  ("2027-02-26T23:59:59.999999Z", true),
  ("2027-02-27T00:00:00.000000Z", true),
  ("2027-02-27T12:00:00.000000Z", false),
  ("2027-02-27T23:59:59.999999Z", true),
  ("2027-02-28T00:00:00.000000Z", true),
]

// Each is named by its place in `moments`, and has that time in both fields.
fn add_cells_at_moments() {
  for at, (moment, is_published) in moments {
    row = CellRow { sample: "{at}", embargo_until: "2027-01-01", uploaded_at: moment }
    write_directly(row.insert())
    if is_published {
      write_directly("update cell set published_at = uploaded_at where sample = {row.sample}")
    }
  }
}

// Dates and times sort as they're written. So a time's first ten characters are compared with a
// date, and all of them with another time.
fn holds(left: Str, sign: Str, right: Str) -> Bool {
  size = min(left.size, right.size)
  (x, y) = (left.first_bytes(size), right.first_bytes(size))
  match sign {
    "=" => x == y
    "!=" => x != y
    "<" => x < y
    "<=" => x <= y
    ">" => x > y
    else => x >= y
  }
}

// `passes` is given the field's value in each cell.
fn expect_cells(client: TestClient, field: Str, filter: Str, passes: fn(Str?) -> Bool) {
  var passing = List<Text>()
  for at, (moment, is_published) in moments {
    if passes(if field == "uploaded_at" or is_published { moment } else { none }) {
      passing.push("{at}")
    }
  }

  expect samples_at(client, "{filtered("/cells", filter)}&sort=sample") == passing.join(" ")
  expect count_of(client, "not (a < 1 or {filter})") == moments.size - passing.size
}

test "every comparison of a time with a date goes by its day, and with a time by the time" {
  field = each("uploaded_at", "published_at")
  values: [Str] = [
    "0001-01-01",
    "2027-02-26",
    "2027-02-27",
    "2027-02-28",
    "9999-12-31",
    "2027-02-27T00:00:00.000000Z",
    "2027-02-27T12:00:00.000000Z",
  ]
  with_server(() => {
    ann = set_up_lab().ann
    add_cells_at_moments()
    for value in values {
      for sign in ["=", "!=", "<", "<=", ">", ">="] {
        expect_cells(
          ann,
          field,
          "{field} {sign} {value}",
          found => holds(found else return sign == "!=", sign, value),
        )
        expect_cells(
          ann,
          field,
          "{value} {sign} {field}",
          found => holds(value, sign, found else return sign == "!="),
        )
      }

      for other in values {
        expect_cells(ann, field, "{field} in ({value}, {other})", found => {
          found is some(moment) and (holds(moment, "=", value) or holds(moment, "=", other))
        })
      }
    }
  })
}

test "a date counts as one comparison, at any depth that a filter may have" {
  with_server(() => {
    ann = set_up_lab().ann
    add_cells_at_moments()

    // With the two `in`s, these make the 500 that are allowed.
    dates = List.filled(400, "2027-02-27").join(",")
    numbers = List.filled(98, "1").join(",")
    expect count_of(ann, "uploaded_at in ({dates}) or a in ({numbers})") == 3
    expect ann.get(filtered("/cells/count", "uploaded_at in ({dates}) or a in (1,{numbers})"))
        .status()
      == 400

    var filter = "X", taken = 0
    for depth in 0..60 {
      filter = if depth % 2 == 0 { "a > 1 and ({filter})" } else { "a < 1 or ({filter})" }
      for shape in ["uploaded_at = Y", "uploaded_at in (Y, Y)"] {
        [with_date, with_time] = ["2027-02-27", "2027-02-27T00:00:00Z"].map(value => {
          ann.get(filtered("/cells/count", filter.replace("X", shape.replace("Y", value)))).status()
        }) else panic("there are two")

        expect with_date == with_time
        if with_date == 200 { taken += 1 }
      }
    }

    expect 0 < taken < 120
  })
}
