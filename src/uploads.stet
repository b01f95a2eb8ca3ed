// Adding a cell to the registry.
import error
import format { Flat }
import json { Json }
import time { Date }
import server/db { Tx }
import server/http { Created, SignedIn }
import server/row
import server/verbs { Verbs }
import ./access
import ./cell_numbers { SentCell }
import ./entry { Entry, ShownEntry }
import ./geometry { Edges }
import ./groups { GroupName }
import ./search

pub fn add_routes(edit router: http.Router<Text>) {
  // This is the one route that takes a key, as well as a session.
  router.with(
    http.Options { caller_kinds: ["_", "key"] },
    keyed => keyed.change("POST /cells", upload),
  )
}

type SampleName = Text
  where not it.is_blank() and it.char_count() <= 200, "must be 1 to 200 characters"

data Upload is Json {
  group: GroupName,
  sample: SampleName,
  embargo_until: Date,
  cell: Flat<SentCell>,
}

data Uploaded is Json { is_new: Bool, cell: ShownEntry }

// A cell is stored whether or not it's new, since each sample is a record of its own.
fn upload(caller: SignedIn<Text>, edit tx: Tx, sent: Upload) -> Created<Uploaded> {
  // It reaches cells only as the group that it names, even if the caller is in others too.
  claim never uses access.visible_cells
  claim before access.seat_in(_, holder, group) { holder.id == caller.id and group == sent.group }
  claim before search.is_new_among(_, cells, _) {
    any access.Seat.visible_cells(_) returned seen { identical(seen, cells) }
  }

  claim if succeeds { search.is_new_among returned result.value.is_new }

  seat = access.seat_in(edit tx, caller, sent.group)
  refuse_past_embargo(sent.embargo_until)
  sought = search.sought_for(sent.cell.value)
  is_new = search.is_new_among(edit tx, seat.visible_cells(), sought)
  reduced = sought.reduced
  volume = Edges.of_cell(reduced).rounded_volume()
  cell = row.required(tx.execute_one<Entry>("""
    insert into {seat.own_cells()}
      ("group", sample, embargo_until, a, b, c, alpha, beta, gamma, volume, lattice, sent, is_new)
    values (
      {sent.group}, {sent.sample}, {sent.embargo_until},
      {reduced.a}, {reduced.b}, {reduced.c}, {reduced.alpha}, {reduced.beta}, {reduced.gamma},
      {volume}, {sought.lattice}, {json.AsText(sent.cell.value)}, {is_new})
    returning *
    """))
  Created(Uploaded { is_new, cell: cell.shown() })
}

// A mistyped year would publish the cell that night. Yesterday is taken, since it's still today
// west of UTC. This isn't a rule of Upload, which is read before a retry is given its first reply.
fn refuse_past_embargo(embargo_until: Date) {
  if time.days_between(embargo_until, time.date(Clock.now())) > 1 {
    refusal =
      error.bad_request("can't be before yesterday, in UTC. For no embargo, send today's date")
    fail error.with_field(refusal, "embargo_until")
  }
}
