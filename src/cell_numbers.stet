// A cell's six numbers as clients send and receive them. These are floats, so a script can send as
// many digits as it has, and a reply has no trailing zeros.

import error
import format { Flat }
import json { Json }
import sql { Row }
import server/http
import ./cell { Cell, angstroms, degrees }
import ./centring { Centring }
import ./niggli

type SentLength = F64 where 1.0 <= it <= 5000.0, "must be 1 to 5000 ångströms"
type SentAngle = F64 where 0.0 < it < 180.0, "must be between 0 and 180 degrees"

pub data CellNumbers {
  a: SentLength,
  b: SentLength,
  c: SentLength,
  alpha: SentAngle,
  beta: SentAngle,
  gamma: SentAngle,
}

pub CellNumbers is Json
pub CellNumbers is Row
pub CellNumbers is http.Query

pub fn CellNumbers.of_cell(cell: Cell) -> CellNumbers {
  claim if cell.a <= cell.b <= cell.c { result.a <= result.b <= result.c }

  CellNumbers {
    a: F64(cell.a),
    b: F64(cell.b),
    c: F64(cell.c),
    alpha: F64(cell.alpha),
    beta: F64(cell.beta),
    gamma: F64(cell.gamma),
  }
}

pub fn CellNumbers.to_cell(self) -> Cell {
  (alpha, beta, gamma) = (degrees(@alpha), degrees(@beta), degrees(@gamma))
  if not cell.encloses_volume(alpha, beta, gamma) {
    fail error.bad_request("These angles enclose no volume.", code: "flat_cell")
  }

  Cell { a: angstroms(@a), b: angstroms(@b), c: angstroms(@c), alpha, beta, gamma }
}

// A cell as it's uploaded or searched for.
pub data SentCell { numbers: Flat<CellNumbers>, centring: Centring = :p }

pub SentCell is Json { is_saved = true }
pub SentCell is http.Query

pub fn SentCell.reduced(self) -> Cell {
  claim if succeeds { result.a <= result.b <= result.c }

  if @centring == :r and not @numbers.value.has_hexagonal_angles() {
    fail error.bad_request(
      "R needs hexagonal axes, with angles within 1° of 90, 90 and 120. Send rhombohedral axes as P."
    )
  }

  niggli.reduce(@numbers.value.to_cell(), @centring) catch niggli.TooFlat(_) {
    fail error.bad_request("This cell has lattice points under 1 Å apart.", code: "flat_cell")
  }
}

fn CellNumbers.has_hexagonal_angles(self) -> Bool {
  89.0 <= @alpha <= 91.0 and 89.0 <= @beta <= 91.0 and 119.0 <= @gamma <= 121.0
}
