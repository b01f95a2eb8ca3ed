// Sends the database writes that no route should, to see that it refuses them by itself.
// The clock starts on 2027-03-01, just after 09:00 UTC.
import sql
import server/test_db
import ./cell_rows { CellRow, write_directly }
import ./lab { box, quartz, set_up_lab, upload }
import ./main { with_server }

with main

// Returns why the database refused the statement, or "saved".
fn outcome_of(statement: sql.Statement) -> Text {
  write_directly(statement) catch refusal { return "{refusal}" }
  "saved"
}

fn broke(rule: Str) -> Text { "it broke the rule {rule}" }

const broke_a_check: Str = "a value is invalid"

// "shown" is published, "due" has just ended its embargo, and "today" is on the last day of its.
fn add_cells() {
  ann = set_up_lab().ann
  for (sample, embargo_until) in [
    ("shown", "2027-02-28"),
    ("due", "2027-02-28"),
    ("today", "2027-03-01"),
  ] {
    expect upload(ann, "oxides", sample, quartz, embargo_until).status() == 201
  }

  expect outcome_of("update cell set published_at = now() where sample = 'shown'") == "saved"
}

type Change {}

test "no column of a stored cell can change, even as it's published" {
  with_server(() => {
    add_cells()
    changes: List<sql.Fragment<Change>> = [
      "id = gen_random_uuid()",
      "\"group\" = 'proteins'",
      "sample = 'other'",
      "a = a - 1",
      "b = b + 0.1",
      "c = c + 1",
      "alpha = 91",
      "beta = 91",
      "gamma = 119",
      "volume = 1",
      "lattice = 'cubic_p'",
      "uploaded_at = uploaded_at - interval '1 day'",
      "embargo_until = '2027-01-01'",
    ]
    for change in changes {
      expect outcome_of("update cell set published_at = now(), {change} where sample = 'due'")
        == broke("cell_keeps_its_values")
    }

    changes_to_sent: List<sql.Fragment<Change>> = [
      "sent = null",
      "sent = sent || jsonb_build_object('centring', 'F')",
    ]
    for change in changes_to_sent {
      expect outcome_of("update cell set published_at = now(), {change} where sample = 'due'")
        == broke("cell_keeps_what_was_sent")
    }

    changes_to_is_new: List<sql.Fragment<Change>> = ["is_new = null", "is_new = not is_new"]
    for change in changes_to_is_new {
      expect outcome_of("update cell set published_at = now(), {change} where sample = 'due'")
        == broke("cell_keeps_whether_it_was_new")
    }

    // Nor can those be filled in later.
    expect outcome_of(CellRow { sample: "old", embargo_until: "2027-01-01" }.insert()) == "saved"
    expect outcome_of("update cell set published_at = now(), sent = '\{}' where sample = 'old'")
      == broke("cell_keeps_what_was_sent")
    expect outcome_of("update cell set published_at = now(), is_new = true where sample = 'old'")
      == broke("cell_keeps_whether_it_was_new")

    // If this fails, a column has been added, and needs a rule too. The odd ones are published_at,
    // sent and is_new.
    columns =
      test_db.rows("select column_name from information_schema.columns where table_name = 'cell'")
    expect columns.size == changes.size + 3
  })
}

test "a cell can't be published during its embargo, whatever time is given for that" {
  with_server(() => {
    add_cells()
    expect outcome_of("update cell set published_at = now() where sample = 'today'")
      == broke_a_check
    expect outcome_of("update cell set published_at = '2027-03-02 00:00Z' where sample = 'today'")
      == broke("cell_is_published_once")
    expect outcome_of(CellRow { sample: "x", published_at: "2031-01-01" }.insert())
      == broke("cell_starts_unpublished")
    expect outcome_of("update cell set published_at = now() where sample = 'due'") == "saved"
  })
}

test "a published cell stays as it was published, and no cell is removed" {
  with_server(() => {
    add_cells()
    expect outcome_of("update cell set published_at = null where sample = 'shown'")
      == broke("cell_is_published_once")
    expect outcome_of("update cell set published_at = '2027-03-01 00:00Z' where sample = 'shown'")
      == broke("cell_is_published_once")
    for sample in ["shown", "today"] {
      expect outcome_of("delete from cell where sample = {sample}")
        == broke("cell_is_never_removed")
    }
  })
}

test "a cell can't be stored with its lengths out of order" {
  with_server(() => {
    _ = set_up_lab()
    for numbers in [box(6.0, 5.0, 7.0), box(5.0, 7.0, 6.0)] {
      row = CellRow { sample: "x", numbers, volume: 210.0, lattice: "orthorhombic_p" }
      expect outcome_of(row.insert()) == broke_a_check
    }
  })
}
