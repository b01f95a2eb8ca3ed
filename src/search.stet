// Searches the stored cells for those that match a given one. matching.stet compares each two.
import error
import format { Flat }
import json { Json }
import sql { Row }
import uuid { Uuid }
import server/db { Page, PageRequest, Tx }
import server/http { SignedIn }
import server/owned
import server/verbs { Verbs }
import ./access
import ./cell { Angstroms, Cell }
import ./cell_numbers { CellNumbers, SentCell }
import ./conventional { Conventional }
import ./entry { Entry, ShownEntry }
import ./lattice { Lattice }
import ./matching { Percent, Sought, Tolerance, usual_tolerance }
import ./query_string
import ./symmetry

pub fn add_routes(edit router: http.Router<Text>) { router.query("GET /matches", list_matches) }

type SentLengthTolerance = F64 where 0.0 <= it <= 5000.0, "must be 0 to 5000 ångströms"
type SentLengthPercent = F64 where 0.0 <= it <= 100.0, "must be 0 to 100 percent"
type SentAngleTolerance = F64 where 0.0 <= it <= 180.0, "must be 0 to 180 degrees"

data SentTolerance {
  length_tolerance: SentLengthTolerance? = none,
  length_percent: SentLengthPercent? = none,
  angle_tolerance: SentAngleTolerance = F64(usual_tolerance.angle),
}

SentTolerance is http.Query { null_is_none = false }

fn SentTolerance.to_tolerance(self) -> Tolerance {
  var tolerance = Tolerance { ..usual_tolerance, angle: cell.degrees(@angle_tolerance) }

  // Whoever names a tolerance in ångströms gets no percent without asking for one.
  if @length_tolerance is some(length) {
    tolerance.length = cell.angstroms(length)
    tolerance.percent = 0
  }

  if @length_percent is some(percent) {
    tolerance.percent =
      Percent.from_float(percent, :half_even) else panic("its range is checked as it comes in")
  }

  tolerance
}

data MatchQuery is http.Query {
  sent: Flat<SentCell>,
  tolerance: Flat<SentTolerance>,
  paging: Flat<owned.Wanted<100>>,
}

// The first three describe the cell that's sought.
data Matches is Json {
  reduced: CellNumbers,
  lattice: Lattice,
  conventional: Conventional,
  items: List<ShownEntry>,
  next: Text?,
}

fn list_matches(
  caller: SignedIn<Text>,
  edit tx: Tx,
  request: http.Request,
  query: http.Later<MatchQuery>,
) -> Matches {
  MatchQuery { sent, tolerance, paging } = query_string.read_strictly(request, query)
  sought = sought_for(sent.value)
  Page { items, next } = find(
    edit tx,
    access.visible_cells(caller),
    sought,
    tolerance.value.to_tolerance(),
    paging.value.page(),
  )
  Matches {
    reduced: CellNumbers.of_cell(sought.reduced),
    lattice: sought.lattice,
    conventional: sought.conventional,
    items: items.map(item => item.shown()),
    next,
  }
}

// Works out all that a search or an upload needs to know of a cell, or refuses it with 400.
pub fn sought_for(sent: SentCell) -> Sought {
  reduced = sent.reduced()
  Sought(reduced, symmetry.lattice_of(reduced))
}

pub fn is_new_among(edit tx: Tx, cells: sql.Rows<Entry>, sought: Sought) -> Bool {
  find(edit tx, cells, sought, usual_tolerance, PageRequest { limit: 1 }).items.is_empty()
}

// A cell whose lengths may be near enough. `distance` is the sum of their differences.
data Candidate is Row { id: Uuid, distance: Angstroms }

// The database goes through all of the candidates to rank each batch, so there have to be few
// batches. These limits keep to the CPU time that a request may use between two waits.
const most_ranked_at_once = 100_000
const most_compared_at_once = 2000

// Returns a page of the matches among `cells`, with the nearest lengths first. The database finds
// the candidates, and `is_match` decides. A cursor is the id of the page's last match.
fn find(
  edit tx: Tx,
  cells: sql.Rows<Entry>,
  sought: Sought,
  tolerance: Tolerance,
  wanted: PageRequest,
) -> Page<Entry> {
  var candidates = candidates_among(cells, sought.reduced, tolerance)
  if wanted.after is some(cursor) {
    last = tx.one<Candidate>("select * from {candidates} where id = {uuid.parse(cursor)}")
      else fail error.bad_request("`after` isn't from this search.", code: "bad_cursor")
    candidates = candidates.where("(distance, id) > ({last.distance}, {last.id})")
  }

  // One match more than the page holds shows that there's another page.
  var ids = List<Uuid>(), batch = PageRequest { limit: wanted.limit + 1 }
  while ids.size <= wanted.limit {
    page = tx.page<Candidate>(candidates, "distance, id", batch)
    for chunk in page.items.chunks(most_compared_at_once) {
      if ids.size > wanted.limit { break }
      ids.append(
        matches_in(edit tx, cells, chunk.map(candidate => candidate.id), sought, tolerance)
      )
    }

    if page.next is none { break }
    batch = PageRequest { after: page.next, limit: min(batch.limit * 32, most_ranked_at_once) }
  }

  shown = ids.first_items(wanted.limit)
  Page {
    items: tx.all<Entry>("""
      select * from {cells} where id = any({shown}) order by array_position({shown}::uuid[], id)
      """),
    next: if ids.size > wanted.limit { "{ids[wanted.limit - 1]}" } else { none },
  }
}

data Stored is Row { id: Uuid, cell: Cell, lattice: Lattice }

// Returns those of `ids` that match, in the same order.
fn matches_in(
  edit tx: Tx,
  cells: sql.Rows<Entry>,
  ids: [Uuid],
  sought: Sought,
  tolerance: Tolerance,
) -> List<Uuid> {
  stored = tx.all<Stored>(
    "select id, a, b, c, alpha, beta, gamma, lattice from {cells} where id = any({ids})"
  )
  found = Set.of(
    stored
      .filter(row => matching.is_match(sought, row.cell, row.lattice, tolerance))
      .map(row => row.id)
  )
  ids.filter(id => found.has(id))
}

fn candidates_among(
  cells: sql.Rows<Entry>,
  sought: Cell,
  tolerance: Tolerance,
) -> sql.Rows<Candidate> {
  Cell { a, b, c, .. } = sought
  """
    select id, abs(a - {a}) + abs(b - {b}) + abs(c - {c}) as distance
    from {cells}
    where a between {a - tolerance.reach(a)} and {a + tolerance.reach(a)}
      and b between {b - tolerance.reach(b)} and {b + tolerance.reach(b)}
      and c between {c - tolerance.reach(c)} and {c + tolerance.reach(c)}
    """
}
