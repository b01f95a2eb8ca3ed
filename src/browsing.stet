// Looking through the cells that a member may see.
import error
import filters
import format { Flat }
import json { Json }
import server/db { Page }
import server/http { SignedIn }
import server/owned
import server/row_ids { Id }
import server/verbs { Verbs }
import ./access { Cells }
import ./cell_query { query_for }
import ./entry { Entry, ShownEntry }
import ./query_string

pub fn add_routes(edit router: http.Router<Text>) {
  router.read("GET /cells", list_cells)
  router.read("GET /cells/count", count_cells)
  router.read("GET /cells/:id", show_cell)
}

// Comparing two texts in a filter can take time in proportion to the product of their lengths.
type SentFilter = Text where it.char_count() <= 5000, "must be at most 5000 characters"

data Selection is http.Query { filter: SentFilter? = none }

data Listing is http.Query {
  selection: Flat<Selection>,
  sort: Text? = none,
  paging: Flat<owned.Wanted<100>>,
}

fn Selection.to_filter(self) -> filters.Filter {
  filters.parse(@filter else return filters.everything())
}

fn list_cells(
  caller: SignedIn<Text>,
  request: http.Request,
  query: http.Later<Listing>,
) -> Page<ShownEntry> {
  listing = query_string.read_strictly(request, query)
  sort = filters.parse_sort(listing.sort else "-uploaded_at")
  filter = listing.selection.value.to_filter()
  Page { items, next } = query_for(caller, filter, sort).page<Entry>(listing.paging.value.page())
  Page { items: items.map(item => item.shown()), next }
}

data Count is Json { count: Int }

fn count_cells(
  caller: SignedIn<Text>,
  request: http.Request,
  query: http.Later<Selection>,
) -> Count {
  selection = query_string.read_strictly(request, query)
  Count { count: query_for(caller, selection.to_filter(), []).count() }
}

// A hidden cell gets the same 404 as one that doesn't exist.
fn show_cell(caller: SignedIn<Text>, id: Id<Cells>) -> ShownEntry {
  error.found(db.one<Entry>("select * from {access.visible_cells(caller)} where id = {id}")).shown()
}
