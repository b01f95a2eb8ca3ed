// The letter that says which lattice points a cell has besides its corners.

import json { Json }
import server/http

// Each row is a new edge, as multiples of a, b and c.
pub type Rows = [[Int; 3]; 3]

// `edges` are those of a primitive cell of the whole lattice, once they're divided by `parts`.
pub table Centring | parts: Int | edges: Rows {
  p                | 1          | [[1, 0, 0], [0, 1, 0], [0, 0, 1]]
  a                | 2          | [[2, 0, 0], [0, 2, 0], [0, 1, 1]]
  b                | 2          | [[2, 0, 0], [0, 2, 0], [1, 0, 1]]
  c                | 2          | [[2, 0, 0], [1, 1, 0], [0, 0, 2]]
  i                | 2          | [[2, 0, 0], [0, 2, 0], [1, 1, 1]]
  f                | 2          | [[0, 1, 1], [1, 0, 1], [1, 1, 0]]
  r                | 3          | [[3, 0, 0], [0, 3, 0], [2, 1, 1]]
}

pub Centring is Json { casing = :upper }
pub Centring is http.Query { casing = :upper }
