// Starts the real server beside an empty database, on a simulated network and clock.
import keys { FakeKeys }
import server/db { Schema }
import server/scenarios { anonymous, becomes_true, start }
import server/test_db
import ./cell_rows { CellRow, write_directly }
import ./lab { password_of }

with scenarios

// The test database accepts any client, so its password is empty.
with Keys, KeyChecks = FakeKeys.with_keys([("DATABASE_URL", "".bytes)])

fn admin_settings() -> List<Text> {
  ["ADMIN_NAME=admin", "ADMIN_PASSWORD={password_of("admin")}"]
}

pub fn with_server(scene: fn()) {
  test_db.run(main, database.Migrations.steps, settings: admin_settings(), scene)
}

// How many migrations an earlier build had.
pub const before_sent = 16
pub const before_is_new = 18

// Starts on the tables of an earlier build, which has stored these cells.
pub fn with_old_cells(migrations: Size, cells: [CellRow], scene: fn()) {
  test_db.run(
    main,
    database.Migrations.steps[..migrations],
    autostart: false,
    settings: admin_settings(),
    inserts: ["insert into research_group values ('oxides')"],
    () => {
      for cell in cells { write_directly(cell.insert()) }
      start([])
      expect becomes_true(1m, () => anonymous().get("/healthz").end is :status(200))
      scene()
    },
  )
}
