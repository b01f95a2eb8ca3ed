// The letter that says which lattice points a cell has besides its corners, and how to change
// between a centred cell's edges and a primitive cell's.

import json { Json }
import server/http
import ./geometry { Indices }

// Each row is a new edge, as multiples of a, b and c.
pub type Rows = [[Int; 3]; 3]

// `to_primitive` gives the edges of a primitive cell from the centred cell's, once they're divided
// by `parts`.
pub table Centring | parts: Int | to_primitive: Rows {
  p                | 1          | [[1, 0, 0], [0, 1, 0], [0, 0, 1]]
  a                | 2          | [[2, 0, 0], [0, 2, 0], [0, 1, 1]]
  b                | 2          | [[2, 0, 0], [0, 2, 0], [1, 0, 1]]
  c                | 2          | [[2, 0, 0], [1, 1, 0], [0, 0, 2]]
  i                | 2          | [[2, 0, 0], [0, 2, 0], [1, 1, 1]]
  f                | 2          | [[0, 1, 1], [1, 0, 1], [1, 1, 0]]
  r                | 3          | [[3, 0, 0], [0, 3, 0], [2, 1, 1]]
}

pub Centring is Json { casing = :upper }
pub Centring is http.Query { casing = :upper }

// The other way: a conventional cell's edges from a primitive cell's. It starts from other
// primitive edges than `to_primitive` ends on, so one doesn't undo the other.
pub fn Centring.from_primitive(self) -> [Indices; 3] {
  match self {
    :p => [[1, 0, 0], [0, 1, 0], [0, 0, 1]]
    :c => [[1, 1, 0], [-1, 1, 0], [0, 0, 1]]
    :i => [[0, 1, 1], [1, 0, 1], [1, 1, 0]]
    :f => [[-1, 1, 1], [1, -1, 1], [1, 1, -1]]
    :r => [[1, -1, 0], [0, 1, -1], [1, 1, 1]]
    :a | :b => panic("a conventional cell with one centred face has C")
  }
}
