// Makes up crystals and measurements of them, for other tests.
import random { Rng }
import ./cell { Angstroms, Cell, Degrees }
import ./centring { Centring }
import ./lattice { Lattice }
import ./niggli

// a, b, c, alpha, beta and gamma.
pub type Numbers = [F64; 6]

pub fn cell_of(values: Numbers) -> Cell {
  lengths = values[..3].map(value => Angstroms.from_float(value, :half_even) else panic("finite"))
  angles = values[3..].map(value => Degrees.from_float(value, :half_even) else panic("finite"))
  Cell {
    a: lengths[0],
    b: lengths[1],
    c: lengths[2],
    alpha: angles[0],
    beta: angles[1],
    gamma: angles[2],
  }
}

pub fn values_of(cell: Cell) -> Numbers {
  [F64(cell.a), F64(cell.b), F64(cell.c), F64(cell.alpha), F64(cell.beta), F64(cell.gamma)]
}

// Each row gives a new edge as a sum of the old ones.
pub type Matrix = [[F64; 3]; 3]

pub fn transformed(values: Numbers, matrix: Matrix) -> Numbers {
  [u, v, w] = matrix
  [
    dot(values, u, u).sqrt(),
    dot(values, v, v).sqrt(),
    dot(values, w, w).sqrt(),
    angle(values, v, w),
    angle(values, u, w),
    angle(values, u, v),
  ]
}

fn dot(values: Numbers, u: [F64; 3], v: [F64; 3]) -> F64 {
  var total = 0.0
  for i in 0..3 {
    for j in 0..3 {
      cosine = if i == j { 1.0 } else { values[6 - i - j].to_radians().cos() }
      total += u[i] * v[j] * values[i] * values[j] * cosine
    }
  }

  total
}

fn angle(values: Numbers, u: [F64; 3], v: [F64; 3]) -> F64 {
  (dot(values, u, v) / (dot(values, u, u) * dot(values, v, v)).sqrt()).acos().to_degrees()
}

pub fn between(edit rng: Rng, low: F64, high: F64) -> F64 { low + (high - low) * rng.float() }

// Few lengths and special angles put most of these on a boundary where the Niggli form jumps.
pub fn special_cell(edit rng: Rng) -> Cell {
  loop {
    lengths = List.filled_by(3, _ => [5.0, 5.0, 7.0710678, 10.0][rng.below(4)])
    angles = List.filled_by(3, _ => [60.0, 75.522488, 90.0, 90.0, 109.47122, 120.0][rng.below(6)])
    if angles.sum() < 335.0 {
      if angles.all(angle => 2.0 * angle < angles.sum() - 10.0) {
        return niggli.reduce(cell_of([
          lengths[0],
          lengths[1],
          lengths[2],
          angles[0],
          angles[1],
          angles[2],
        ]))
      }
    }
  }
}

// The same lattice, with edges that an indexing program might have picked instead.
pub fn in_another_setting(edit rng: Rng, values: Numbers) -> Numbers {
  var matrix: Matrix = [[1.0, 0.0, 0.0], [0.0, 1.0, 0.0], [0.0, 0.0, 1.0]]
  for _ in 0..3 {
    (changed, sign) = (rng.below(3), F64(2 * rng.below(2) - 1))
    added = matrix[(changed + 1 + rng.below(2)) % 3]
    for axis in 0..3 { matrix[changed][axis] += sign * added[axis] }
  }

  transformed(values, matrix)
}

// Moves each length by up to `angstroms`, and each angle by up to `degrees`.
pub fn measured(edit rng: Rng, values: Numbers, angstroms: F64, degrees: F64) -> Numbers {
  var moved = values
  for at, edit value in moved {
    value += between(edit rng, -1.0, 1.0) * (if at < 3 { angstroms } else { degrees })
  }

  moved
}

// ## Crystals of each type

// These go by a type's name, so that they share no mistake with the tables that they check.
pub fn system_of(lattice: Lattice) -> Text { lattice.name.cut('_').0 }

pub fn centring_of(lattice: Lattice) -> Centring {
  Centring.from_name(lattice.name.cut('_').1 else "") else panic("a type ends in its letter")
}

// A conventional cell of this type, which has those of `free` that the type doesn't fix.
pub fn crystal_of(lattice: Lattice, free: Numbers) -> Numbers {
  [a, b, c, _, beta, _] = free
  match system_of(lattice) {
    "cubic" => [a, a, a, 90.0, 90.0, 90.0]
    "hexagonal" | "rhombohedral" => [a, a, c, 90.0, 90.0, 120.0]
    "tetragonal" => [a, a, c, 90.0, 90.0, 90.0]
    "orthorhombic" => [a, b, c, 90.0, 90.0, 90.0]
    "monoclinic" => [a, b, c, 90.0, beta, 90.0]
    else => free
  }
}

// Its edges are 4 to 30 Å, and any free angle is obtuse.
pub fn small_crystal(edit rng: Rng, lattice: Lattice) -> Numbers {
  var free = [0.0; 6]
  for at, edit value in free {
    value = if at < 3 { between(edit rng, 4.0, 30.0) } else { between(edit rng, 92.0, 112.0) }
  }

  crystal_of(lattice, free)
}

// ## Centred cells

// A primitive cell of a conventional one.
pub fn on_primitive_axes(values: Numbers, centring: Centring) -> Numbers {
  transformed(values, match centring {
    :p => [[1.0, 0.0, 0.0], [0.0, 1.0, 0.0], [0.0, 0.0, 1.0]]
    :c => [[0.5, 0.5, 0.0], [0.5, -0.5, 0.0], [0.0, 0.0, 1.0]]
    :i => [[1.0, 0.0, 0.0], [0.0, 1.0, 0.0], [0.5, 0.5, 0.5]]
    :f => [[0.0, 0.5, 0.5], [0.5, 0.0, 0.5], [0.5, 0.5, 0.0]]
    :r => [[1.0, 0.0, 0.0], [0.0, 1.0, 0.0], [2.0 / 3.0, 1.0 / 3.0, 1.0 / 3.0]]
    :a | :b => panic("no type has these letters")
  })
}

// The lattice points of one cell, as fractions of its edges.
pub fn points_of(centring: Centring) -> List<[F64; 3]> {
  (corner, on_a, on_b, on_c) = ([0.0; 3], [0.0, 0.5, 0.5], [0.5, 0.0, 0.5], [0.5, 0.5, 0.0])
  match centring {
    :p => [corner]
    :a => [corner, on_a]
    :b => [corner, on_b]
    :c => [corner, on_c]
    :i => [corner, [0.5, 0.5, 0.5]]
    :f => [corner, on_a, on_b, on_c]
    :r => [corner, [2.0 / 3.0, 1.0 / 3.0, 1.0 / 3.0], [1.0 / 3.0, 2.0 / 3.0, 2.0 / 3.0]]
  }
}

pub fn volume_of(values: Numbers) -> F64 {
  [a, b, c, alpha, beta, gamma] = values
  (x, y, z) = (alpha.to_radians().cos(), beta.to_radians().cos(), gamma.to_radians().cos())
  a * b * c * (1.0 - x * x - y * y - z * z + 2.0 * x * y * z).sqrt()
}

// The distance to every lattice point within `radius` of a corner, in order. These don't depend on
// the setting, and all of them together determine the lattice.
pub fn distances(values: Numbers, centring: Centring, radius: F64) -> List<F64> {
  reach = List.filled_by(3, at => {
    face = values[(at + 1) % 3] * values[(at + 2) % 3] * values[3 + at].to_radians().sin()
    (radius * face / volume_of(values) + 1.0).to_int() else panic("the cell isn't flat")
  })

  var found = List<F64>()
  for [x, y, z] in points_of(centring) {
    for i in -reach[0]..=reach[0] {
      for j in -reach[1]..=reach[1] {
        for k in -reach[2]..=reach[2] {
          point = [x + F64(i), y + F64(j), z + F64(k)]
          distance = dot(values, point, point).sqrt()
          if distance <= radius { found.push(distance) }
        }
      }
    }
  }

  found.sorted_by(distance => distance)
}

// Compares the distances out to well past the reduced cell's longest edge.
pub fn is_same_lattice(reduced: Cell, values: Numbers, centring: Centring, error: F64) -> Bool {
  radius = 1.5 * F64(reduced.c)
  (ours, theirs) = (distances(values_of(reduced), :p, radius), distances(values, centring, radius))
  begins(ours, theirs, radius, error) and begins(theirs, ours, radius, error)
}

// A point that's on the radius may be in just one of the lists.
fn begins(first: [F64], second: [F64], radius: F64, error: F64) -> Bool {
  for at, distance in first {
    if distance < radius - error and ((second.get(at) else return false) - distance).abs() > error {
      return false
    }
  }

  true
}
