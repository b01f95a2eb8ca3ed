// A stored cell, and how every route shows it.
import format { Flat }
import json { Json }
import sql { Row }
import time { Date }
import server/row_ids { Id }
import ./access { Cells }
import ./cell_numbers { CellNumbers, SentCell }
import ./conventional { Conventional }
import ./lattice { Lattice }

// Other groups see this once it's published. So access.stet has to hide from them anything that
// depends on the group's other cells.
pub data Entry {
  id: Id<Cells>,
  group: Text,
  sample: Text,
  reduced: Flat<CellNumbers>,
  volume: F64,
  lattice: Lattice,
  uploaded_at: Moment,
  embargo_until: Date,
  published_at: Moment?,
  sent: json.AsText<SentCell>?,  // The earliest cells were stored without it.
  is_new: Bool?,  // It's none outside the cell's group, and for cells that were stored without it.
}

pub Entry is Json { writes_null = true }
pub Entry is Row

pub data ShownEntry { entry: Flat<Entry>, conventional: Conventional }

pub ShownEntry is Json

// The conventional cell isn't stored, so the earliest cells have one too.
pub fn Entry.shown(take self) -> ShownEntry {
  reduced = @reduced.value.to_cell() catch _ { panic("a stored cell encloses a volume") }
  conventional = Conventional.of_cell(reduced, @lattice)
  ShownEntry { entry: Flat(self), conventional }
}
