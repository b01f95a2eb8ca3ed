// Looking through the cells that a member may see.
import error
import server/db
import server/http { SignedIn }
import server/row_ids { Id }
import server/verbs { Verbs }
import ./access { Cells }
import ./entry { Entry }

pub fn add_routes(edit router: http.Router<Text>) { router.read("GET /cells/:id", show_cell) }

// A hidden cell gets the same 404 as one that doesn't exist.
fn show_cell(caller: SignedIn<Text>, id: Id<Cells>) -> Entry {
  error.found(db.one<Entry>("select * from {access.visible_cells(caller)} where id = {id}"))
}
