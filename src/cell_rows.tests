// Writes to a scene's database without the server, as an earlier build or psql might.
import json
import sql
import server/db
import server/test_db
import ./lab { cube, number_names }
import ./samples { Numbers }

// Fails if the database refuses the statement, or if it changes no row.
pub fn write_directly(statement: sql.Statement) {
  with db.Pool = db.new_pool(), db.Db = test_db.of_scene() {
    db.transaction(tx => tx.must_change(statement))
  }
}

// A cell of the group "oxides". Nothing is worked out or checked, and `is_new` is null.
pub data CellRow {
  sample: Text,
  numbers: Numbers = cube(5.0),
  volume: F64 = 125.0,
  lattice: Text = "cubic_p",
  embargo_until: Text = "2030-01-01",
  id: Text? = none,           // It's random if it's left out.
  uploaded_at: Text? = none,  // It's now if it's left out.
  published_at: Text? = none,
  sent: Text? = none,  // This is JSON.
}

// The columns go as JSON, so that this also fits the table of an earlier build, which has fewer.
pub fn CellRow.insert(self) -> sql.Statement {
  var columns = json.object().put("group", "oxides").put("sample", @sample).put("volume", @volume)
  columns = columns.put("lattice", @lattice).put("embargo_until", @embargo_until)
  for at, name in number_names { columns = columns.put(name, @numbers[at]) }
  """
    insert into cell select * from jsonb_populate_record(null::cell,
      {columns.finish()}::text::jsonb || jsonb_build_object(
        'id', coalesce({@id}::text::uuid, gen_random_uuid()),
        'uploaded_at', coalesce({@uploaded_at}::text::timestamptz, now()),
        'published_at', {@published_at}::text,
        'sent', {@sent}::text::jsonb))
    """
}
