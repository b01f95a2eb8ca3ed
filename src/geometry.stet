// A cell's edges as vectors in space, for trying other choices of edge in the same lattice.

import ./cell { Cell, cosine }

pub data Vector { x: F64, y: F64, z: F64 }

pub fn Vector.dot(self, other: Vector) -> F64 { @x * other.x + @y * other.y + @z * other.z }

pub fn Vector.cross(self, other: Vector) -> Vector {
  Vector {
    x: @y * other.z - @z * other.y,
    y: @z * other.x - @x * other.z,
    z: @x * other.y - @y * other.x,
  }
}

pub fn Vector.length(self) -> F64 { @dot(self).sqrt() }

pub fn Vector.direction(self) -> Vector {
  scale = 1.0 / @length()
  Vector { x: @x * scale, y: @y * scale, z: @z * scale }
}

pub fn Vector.cosine_to(self, other: Vector) -> F64 {
  @dot(other) / (@dot(self) * other.dot(other)).sqrt()
}

pub fn Vector.degrees_to(self, other: Vector) -> F64 { @cosine_to(other).acos().to_degrees() }

pub fn Vector.reversed(self) -> Vector { Vector { x: -@x, y: -@y, z: -@z } }

// How many of each of three edges add up to a vector.
pub type Indices = [Index; 3]
pub type Index = Int where -1 <= it <= 1

pub data Edges { a: Vector, b: Vector, c: Vector }

pub fn Edges.list(self) -> [Vector; 3] { [@a, @b, @c] }

// The cell has to be reduced, since rounding could leave a very flat one with no height.
pub fn Edges.of_cell(reduced: Cell) -> Edges {
  (a, b, c) = (F64(reduced.a), F64(reduced.b), F64(reduced.c))
  (cos_alpha, cos_beta) = (cosine(reduced.alpha), cosine(reduced.beta))
  (sin_gamma, cos_gamma) = (F64(reduced.gamma).to_radians().sin(), cosine(reduced.gamma))
  lean = (cos_alpha - cos_beta * cos_gamma) / sin_gamma
  Edges {
    a: Vector { x: a, y: 0.0, z: 0.0 },
    b: Vector { x: b * cos_gamma, y: b * sin_gamma, z: 0.0 },
    c: Vector {
      x: c * cos_beta,
      y: c * lean,
      z: c * (1.0 - cos_beta * cos_beta - lean * lean).sqrt(),
    },
  }
}

pub fn Edges.vector(self, indices: Indices) -> Vector { @sum([indices[0], indices[1], indices[2]]) }

pub fn Edges.sum(self, times: [Int; 3]) -> Vector {
  (i, j, k) = (F64(times[0]), F64(times[1]), F64(times[2]))
  Vector {
    x: i * @a.x + j * @b.x + k * @c.x,
    y: i * @a.y + j * @b.y + k * @c.y,
    z: i * @a.z + j * @b.z + k * @c.z,
  }
}

pub fn Edges.combined(self, rows: [Indices; 3]) -> Edges {
  Edges { a: @vector(rows[0]), b: @vector(rows[1]), c: @vector(rows[2]) }
}

// Every volume that's stored or shown is to 0.001 Å³.
pub fn Edges.rounded_volume(self) -> F64 { rounded(@a.dot(@b.cross(@c)).abs(), 3) }

pub fn rounded(value: F64, places: Int) -> F64 {
  scale = F64(10.pow(places))
  (value * scale).round() / scale
}

// The edges of a cell and its diagonals, in both directions. When a small change to a lattice makes
// its reduced cell jump to other edges, they're among these.
pub const neighbors: List<Indices> =
  List.filled_by(27, n => nth_indices(n)).filter(indices => indices != [0, 0, 0])

fn nth_indices(n: Int) -> Indices { [n / 9 - 1, n / 3 % 3 - 1, n % 3 - 1] }

// Whether three vectors are the edges of a cell of the same lattice, with no points left out.
pub fn spans_lattice(u: Indices, v: Indices, w: Indices) -> Bool {
  claim result == (volume_ratio(u, v, w) == 1)

  determinant = u[0] * (v[1] * w[2] - v[2] * w[1])
    - u[1] * (v[0] * w[2] - v[2] * w[0])
    + u[2] * (v[0] * w[1] - v[1] * w[0])
  determinant.abs() == 1
}

// The volume of the cell that has these edges, as a multiple of the original cell's.
pub spec fn volume_ratio(u: Indices, v: Indices, w: Indices) -> Int {
  forward = u[0] * v[1] * w[2] + u[1] * v[2] * w[0] + u[2] * v[0] * w[1]
  backward = u[2] * v[1] * w[0] + u[0] * v[2] * w[1] + u[1] * v[0] * w[2]
  (forward - backward).abs()
}

pub proof fn edges_are_neighbors(u: Indices, v: Indices, w: Indices) {
  claim if volume_ratio(u, v, w) == 1 { neighbors.has(u) and neighbors.has(v) and neighbors.has(w) }
}
