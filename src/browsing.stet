// Looking through the cells that a member may see.
import error
import filters
import format { Flat }
import json { Json }
import server/db { Page }
import server/db_query { column }
import server/http { SignedIn }
import server/owned
import server/row_ids { Id }
import server/verbs { Verbs }
import ./access { Cells }
import ./cell_filter
import ./entry { Entry, ShownEntry }
import ./query_string

pub fn add_routes(edit router: http.Router<Text>) {
  router.read("GET /cells", list_cells)
  router.read("GET /cells/count", count_cells)
  router.read("GET /cells/:id", show_cell)
}

// Comparing two texts in a filter can take time in proportion to the product of their lengths.
type SentFilter = Text where it.char_count() <= 5000, "must be at most 5000 characters"

data Search is http.Query { filter: SentFilter? = none }

data Listing is http.Query {
  search: Flat<Search>,
  sort: Text? = none,
  paging: Flat<owned.Wanted<100>>,
}

fn Search.to_filter(self) -> filters.Filter {
  filter = filters.parse(@filter else return filters.everything())
  cell_filter.refuse_unknown_types(filter)
  filter
}

fn list_cells(
  caller: SignedIn<Text>,
  request: http.Request,
  query: http.Later<Listing>,
) -> Page<ShownEntry> {
  listing = query_string.read_strictly(request, query)
  sort = filters.parse_sort(listing.sort else "-uploaded_at")
  filter = listing.search.value.to_filter()
  Page { items, next } = query_for(caller, filter, sort).page<Entry>(listing.paging.value.page())
  Page { items: items.map(item => item.shown()), next }
}

data Count is Json { count: Int }

fn count_cells(caller: SignedIn<Text>, request: http.Request, query: http.Later<Search>) -> Count {
  search = query_string.read_strictly(request, query)
  Count { count: query_for(caller, search.to_filter(), []).count() }
}

// A hidden cell gets the same 404 as one that doesn't exist.
fn show_cell(caller: SignedIn<Text>, id: Id<Cells>) -> ShownEntry {
  error.found(db.one<Entry>("select * from {access.visible_cells(caller)} where id = {id}")).shown()
}

// A whole day takes two comparisons, which are up to two levels deeper.
const usual_limits = db_query.Limits {}

const limits_with_days = db_query.Limits {
  max_terms: 2 * usual_limits.max_terms,
  max_depth: usual_limits.max_depth + 2,
}

fn query_for(
  caller: SignedIn<Text>,
  filter: filters.Filter,
  sort: [filters.Sort],
) -> db_query.Query {
  // This one only checks what the member wrote. It has the usual limits, and can't name `sent`,
  // which the second has because a page only has fields that its query could name.
  _ = db_query.build("cells", filter, sort, _ => table_for(caller, with_sent: false), usual_limits)
  db_query.build(
    "cells",
    cell_filter.with_whole_days(filter),
    sort,
    _ => table_for(caller, with_sent: true),
    limits_with_days,
  )
}

// The rows already leave out what the caller may not see, so there's no second copy of that rule.
fn table_for(caller: SignedIn<Text>, with_sent: Bool) -> db_query.Table {
  from constants

  db_query.table(
    access.visible_cells(caller),
    fields: [
      column("id", :uuid),
      column("group", :text),
      column("sample", :text),
      column("a", :decimal),
      column("b", :decimal),
      column("c", :decimal),
      column("alpha", :decimal),
      column("beta", :decimal),
      column("gamma", :decimal),
      column("volume", :float),
      column("lattice", :text),
      column("uploaded_at", :time),
      column("embargo_until", :date),
      column("published_at", :time),
      column("is_new", :bool),
      column("sent", :text, is_hidden: not with_sent),
    ],
    rule: filters.everything(),
  )
}
