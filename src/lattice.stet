// Finds which of the 14 Bravais lattices a reduced cell has. This is the symmetry of the measured
// cell alone, and the crystal's structure may have less.
//
// The usual table of 44 Niggli characters misses a measured cell whose form has jumped (see
// matching.stet). So this tries every setting of the cell for the shape of a conventional one.

import json { Json }
import sql { Row }
import ./cell { Cell }
import ./geometry { Edges, Indices, Vector }

// How far a conventional cell's lengths may be from equal, in ångströms, and each of its angles
// from the shape's, in degrees.
const length_tolerance = 0.02
const angle_tolerance = 0.2

type Shape = cube | hexagonal_prism | square_prism | box | leaning_box | any_shape

// The edges of a conventional cell, as sums of the edges of a primitive one.
table Centring | edges: [Indices; 3] {
  primitive    | [[1, 0, 0], [0, 1, 0], [0, 0, 1]]
  base         | [[1, 1, 0], [-1, 1, 0], [0, 0, 1]]
  body         | [[0, 1, 1], [1, 0, 1], [1, 1, 0]]
  faces        | [[-1, 1, 1], [1, -1, 1], [1, 1, -1]]
  rhombohedral | [[1, -1, 0], [0, 1, -1], [1, 1, 1]]
}

// The most symmetric come first, since a cell also fits the shapes that have less symmetry.
pub table Lattice | shape: Shape     | centring: Centring {
  cubic_p         | :cube            | :primitive
  cubic_i         | :cube            | :body
  cubic_f         | :cube            | :faces
  hexagonal_p     | :hexagonal_prism | :primitive
  tetragonal_p    | :square_prism    | :primitive
  tetragonal_i    | :square_prism    | :body
  rhombohedral_r  | :hexagonal_prism | :rhombohedral
  orthorhombic_p  | :box             | :primitive
  orthorhombic_c  | :box             | :base
  orthorhombic_i  | :box             | :body
  orthorhombic_f  | :box             | :faces
  monoclinic_p    | :leaning_box     | :primitive
  monoclinic_c    | :leaning_box     | :base
  triclinic_p     | :any_shape       | :primitive
}

pub Lattice is Json
pub Lattice is Row

pub fn lattice_of(reduced: Cell) -> Lattice {
  edges = Edges.of_cell(reduced)
  Lattice.all.first_where(lattice => {
    settings[Int(lattice)].any(setting => has_shape(in_setting(edges, setting, lattice), lattice))
  }) else panic("every cell is at least triclinic")
}

// The edges of a primitive cell, as sums of the reduced cell's.
type Setting = [Indices; 3]

fn in_setting(reduced: Edges, setting: Setting, lattice: Lattice) -> Edges {
  reduced.combined(setting).combined(lattice.centring.edges)
}

// The settings to try for each lattice. Most only reverse or reorder the conventional edges of an
// earlier one, and are left out.
const settings = Lattice.all.map(lattice => distinct_settings(lattice))

fn distinct_settings(lattice: Lattice) -> List<Setting> {
  var seen = Set<[Line; 4]>(), found = List<Setting>()
  for setting in all_settings {
    if seen.add(shape_key(setting, lattice)) { found.push(setting) }
  }

  found
}

const all_settings = list_settings()

fn list_settings() -> List<Setting> {
  var found = List<Setting>()
  for a in geometry.neighbors {
    if a > [0, 0, 0] { continue }  // Reversing all three edges leaves the same shape.
    for b in geometry.neighbors {
      for c in geometry.neighbors {
        if geometry.spans_lattice(a, b, c) { found.push([a, b, c]) }
      }
    }
  }

  found
}

// Two settings that have the same key fit the lattice's shape equally well, in every cell.
fn shape_key(setting: Setting, lattice: Lattice) -> [Line; 4] {
  [a, b, c] = lattice.centring.edges
  var key = [line_of(a, setting), line_of(b, setting), line_of(c, setting), [0, 0, 0]]
  match lattice.shape {
    :cube | :box | :any_shape if lattice.centring != :base => key[..3].sort()
    :leaning_box => if lattice.centring != :base and key[0] > key[2] { key.swap(0, 2) }
    else => key[..2].sort()
  }

  // Reversing just one of a and b turns 120° into 60°, and changes this diagonal.
  if lattice.shape == :hexagonal_prism {
    key[3] = line_of([a[0] + b[0], a[1] + b[1], a[2] + b[2]], setting)
  }

  key
}

// A sum of the reduced cell's edges, which is the same for a vector and its reverse.
type Line = [Int; 3]

fn line_of(sums: Indices, setting: Setting) -> Line {
  [u, v, w] = setting
  x = sums[0] * u[0] + sums[1] * v[0] + sums[2] * w[0]
  y = sums[0] * u[1] + sums[1] * v[1] + sums[2] * w[1]
  z = sums[0] * u[2] + sums[1] * v[2] + sums[2] * w[2]
  if (x, y, z) > (0, 0, 0) { [x, y, z] } else { [-x, -y, -z] }
}

fn has_shape(edges: Edges, lattice: Lattice) -> Bool {
  Edges { a, b, c } = edges
  match lattice.shape {
    :cube => are_equal(a, b) and are_equal(b, c) and are_equal(a, c) and is_box(edges)
    :hexagonal_prism => are_equal(a, b) and meet_at(a, b, 120.0) and is_upright(c, a, b)
    :square_prism => are_equal(a, b) and is_box(edges)
    :box => is_box(edges)
    :leaning_box => are_shortest(a, c, lattice.centring) and is_upright(b, a, c)
    :any_shape => true
  }
}

fn is_box(edges: Edges) -> Bool {
  Edges { a, b, c } = edges
  meet_at(a, b, 90.0) and is_upright(c, a, b)
}

fn is_upright(axis: Vector, first: Vector, second: Vector) -> Bool {
  meet_at(axis, first, 90.0) and meet_at(axis, second, 90.0)
}

// Whether neither edge of a monoclinic cell could be shortened by adding the other. Two long ones
// can be nearly parallel, and a tilted b would then be at right angles to both.
fn are_shortest(a: Vector, c: Vector, centring: Centring) -> Bool {
  step = if centring == :base { 2.0 } else { 1.0 }  // Only a + 2c keeps the same face centred.
  2.0 * a.dot(c).abs() <= min(a.dot(a), step * c.dot(c)) + slack
}

// This keeps the floats' rounding from deciding a tie.
const slack = 1e-7

fn are_equal(first: Vector, second: Vector) -> Bool {
  (first.length() - second.length()).abs() <= length_tolerance + slack
}

fn meet_at(first: Vector, second: Vector, degrees: F64) -> Bool {
  (first.cosine_to(second).acos().to_degrees() - degrees).abs() <= angle_tolerance + slack
}
