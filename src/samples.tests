// Makes up crystals and measurements of them, for other tests.
import random { Rng }
import ./cell { Angstroms, Cell, Degrees }
import ./niggli

pub fn cell_of(values: [F64; 6]) -> Cell {
  lengths = values[..3].map(value => Angstroms.from_float(value, :half_even) else panic("finite"))
  angles = values[3..].map(value => Degrees.from_float(value, :half_even) else panic("finite"))
  Cell {
    a: lengths[0],
    b: lengths[1],
    c: lengths[2],
    alpha: angles[0],
    beta: angles[1],
    gamma: angles[2],
  }
}

pub fn values_of(cell: Cell) -> [F64; 6] {
  [F64(cell.a), F64(cell.b), F64(cell.c), F64(cell.alpha), F64(cell.beta), F64(cell.gamma)]
}

// Each row gives a new edge as a sum of the old ones.
pub type Matrix = [[F64; 3]; 3]

pub fn transformed(values: [F64; 6], matrix: Matrix) -> [F64; 6] {
  [u, v, w] = matrix
  [
    dot(values, u, u).sqrt(),
    dot(values, v, v).sqrt(),
    dot(values, w, w).sqrt(),
    angle(values, v, w),
    angle(values, u, w),
    angle(values, u, v),
  ]
}

fn dot(values: [F64; 6], u: [F64; 3], v: [F64; 3]) -> F64 {
  var total = 0.0
  for i in 0..3 {
    for j in 0..3 {
      cosine = if i == j { 1.0 } else { values[6 - i - j].to_radians().cos() }
      total += u[i] * v[j] * values[i] * values[j] * cosine
    }
  }

  total
}

fn angle(values: [F64; 6], u: [F64; 3], v: [F64; 3]) -> F64 {
  (dot(values, u, v) / (dot(values, u, u) * dot(values, v, v)).sqrt()).acos().to_degrees()
}

pub fn between(edit rng: Rng, low: F64, high: F64) -> F64 { low + (high - low) * rng.float() }

// Few lengths and special angles put most of these on a boundary where the Niggli form jumps.
pub fn special_cell(edit rng: Rng) -> Cell {
  loop {
    lengths = List.filled_by(3, _ => [5.0, 5.0, 7.0710678, 10.0][rng.below(4)])
    angles = List.filled_by(3, _ => [60.0, 75.522488, 90.0, 90.0, 109.47122, 120.0][rng.below(6)])
    if angles.sum() < 335.0 {
      if angles.all(angle => 2.0 * angle < angles.sum() - 10.0) {
        return niggli.reduce(cell_of([
          lengths[0],
          lengths[1],
          lengths[2],
          angles[0],
          angles[1],
          angles[2],
        ]))
      }
    }
  }
}

// The same lattice, with edges that an indexing program might have picked instead.
pub fn in_another_setting(edit rng: Rng, values: [F64; 6]) -> [F64; 6] {
  var matrix: Matrix = [[1.0, 0.0, 0.0], [0.0, 1.0, 0.0], [0.0, 0.0, 1.0]]
  for _ in 0..3 {
    (changed, sign) = (rng.below(3), F64(2 * rng.below(2) - 1))
    added = matrix[(changed + 1 + rng.below(2)) % 3]
    for axis in 0..3 { matrix[changed][axis] += sign * added[axis] }
  }

  transformed(values, matrix)
}

// Moves each length by up to `angstroms`, and each angle by up to `degrees`.
pub fn measured(edit rng: Rng, values: [F64; 6], angstroms: F64, degrees: F64) -> [F64; 6] {
  var moved = values
  for at, edit value in moved {
    value += between(edit rng, -1.0, 1.0) * (if at < 3 { angstroms } else { degrees })
  }

  moved
}
