// A registry of unit cells that a lab's research groups share. Any number of copies can use one
// database. NOTES.md lists the rules, and access.stet says who may reach which rows.

import cores
import settings
import system
import server/config
import server/db { Db }
import server/http
import server/session
import server/session_sql
import ./access
import ./accounts
import ./browsing
import ./database
import ./groups
import ./publishing
import ./search
import ./upload_keys
import ./uploads

// These cover every route and job, including any that's added later. A proof can't see what a
// statement does, so they say which of access.stet's rows a statement can be given.

// Only the daily pass reaches every group's cells.
claim never uses access.unpublished_cells_for_job except [publishing.run]

// A seat is only used in the transaction that found its holder to be in the group.
claim before access.Seat.own_cells(seat) inside db.change {
  any access.seat_in(_, _, _) returned found { found.group == seat.group }
}

claim before access.Seat.visible_cells(seat) inside db.change {
  any access.seat_in(_, _, _) returned found { found.group == seat.group }
}

fn add_routes(edit router: http.Router<Text>) {
  accounts.add_routes(edit router)
  groups.add_routes(edit router)
  upload_keys.add_routes(edit router)
  uploads.add_routes(edit router)
  browsing.add_routes(edit router)
  search.add_routes(edit router)
  router.background(publishing.schedule)
  router.background(publishing.run)
  router.health("/healthz", () => true)
}

// HOSTS lists the names that the server answers to, and DATABASE_URL names the database.
fn main() {
  system.private_file_modes()
  host = settings.host("HOST") else "127.0.0.1"
  port = settings.port("PORT") else 8080
  http_config = http.Config { max_body: 65_536, staff_role: access.admin_role }

  // Check the settings first, since a migration can't be undone.
  http_config.validate(host)

  // Routes' transactions behave as if they ran one at a time, across all copies of the server. So
  // what a handler has checked is still true when it commits.
  var opened = db.open_from_settings(db.all_serializable())
  opened.migrate<database.Migrations>()

  with Db = opened { accounts.add_admin_from_settings() }

  cores.each(config.core_count(port), _ => {
    with Db = opened, session.Sessions = session_sql.in_db() {
      http.serve(host, port, http_config, access.sign_in, http.json_errors, add_routes)
    }
  })
}
