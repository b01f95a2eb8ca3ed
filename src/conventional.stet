// A cell as a paper would give it, with the edges and the centring that show its lattice type.

import json { Json }
import ./cell { Cell }
import ./centring { Centring }
import ./geometry { Edges }
import ./lattice { Lattice }

// Its lengths may be over the limit on those that are sent.
pub data Conventional {
  a: F64,
  b: F64,
  c: F64,
  alpha: F64,
  beta: F64,
  gamma: F64,
  centring: Centring,
  volume: F64,
}

pub Conventional is Json

pub fn Conventional.of_cell(reduced: Cell, kind: Lattice) -> Conventional {
  edges = lattice.conventional_edges(reduced, kind)
  Edges { a, b, c } = edges
  Conventional {
    a: rounded(a.length(), 4),
    b: rounded(b.length(), 4),
    c: rounded(c.length(), 4),
    alpha: rounded(b.degrees_to(c), 3),
    beta: rounded(a.degrees_to(c), 3),
    gamma: rounded(a.degrees_to(b), 3),
    centring: kind.letter(),
    volume: rounded(edges.volume(), 3),
  }
}

fn rounded(value: F64, places: Int) -> F64 {
  scale = F64(10.pow(places))
  (value * scale).round() / scale
}
