// Finds which of the 14 Bravais lattices a reduced cell has. This is the symmetry of the measured
// cell alone, and the crystal's structure may have less.
//
// The usual table of 44 Niggli characters misses a measured cell whose form has jumped (see
// matching.stet). So this tries every setting of the cell for the shape of a conventional one.

import json { Json }
import sql { Row }
import ./cell { Cell }
import ./centring { Centring }
import ./geometry { Edges, Indices, Vector }

// How far a conventional cell's lengths may be from equal, in ångströms, and each of its angles
// from the shape's, in degrees.
const length_tolerance = 0.02
const angle_tolerance = 0.2

data Limits { length: F64, angle: F64 }

// Reduction rounds the dot products, which can put a cell that was at the tolerance just past it.
// This allows for that, by less than a conventional cell's last digit would show.
const with_rounding = Limits { length: length_tolerance + 0.00004, angle: angle_tolerance + 0.0004 }
const without_rounding = Limits { length: length_tolerance + slack, angle: angle_tolerance + slack }

type Shape = cube | hexagonal_prism | square_prism | box | leaning_box | any_shape

// The most symmetric come first, since a cell also fits the shapes that have less symmetry.
pub table Lattice | shape: Shape     | centring: Centring {
  cubic_p         | :cube            | :p
  cubic_i         | :cube            | :i
  cubic_f         | :cube            | :f
  hexagonal_p     | :hexagonal_prism | :p
  tetragonal_p    | :square_prism    | :p
  tetragonal_i    | :square_prism    | :i
  rhombohedral_r  | :hexagonal_prism | :r
  orthorhombic_p  | :box             | :p
  orthorhombic_c  | :box             | :c
  orthorhombic_i  | :box             | :i
  orthorhombic_f  | :box             | :f
  monoclinic_p    | :leaning_box     | :p
  monoclinic_c    | :leaning_box     | :c
  triclinic_p     | :any_shape       | :p
}

pub Lattice is Json
pub Lattice is Row

pub fn lattice_of(reduced: Cell) -> Lattice {
  edges = Edges.of_cell(reduced)
  Lattice.all.first_where(lattice => {
    settings[Int(lattice)].any(setting => has_shape(in_setting(edges, setting, lattice), lattice))
  }) else panic("every cell is at least triclinic")
}

// The edges of a primitive cell, as sums of the reduced cell's.
type Setting = [Indices; 3]

fn in_setting(reduced: Edges, setting: Setting, lattice: Lattice) -> Edges {
  reduced.combined(setting).combined(lattice.centring.from_primitive())
}

// The settings to try for each lattice. Most only reverse or reorder the conventional edges of an
// earlier one, and are left out. Their order decides which of those a stored cell is shown in, so
// it mustn't change.
const settings = Lattice.all.map(lattice => distinct_settings(lattice))

fn distinct_settings(lattice: Lattice) -> List<Setting> {
  var seen = Set<[Line; 4]>(), found = List<Setting>()
  for setting in all_settings {
    if seen.add(shape_key(setting, lattice)) { found.push(setting) }
  }

  found
}

const all_settings = list_settings()

fn list_settings() -> List<Setting> {
  var found = List<Setting>()
  for a in geometry.neighbors {
    if a > [0, 0, 0] { continue }  // Reversing all three edges leaves the same shape.
    for b in geometry.neighbors {
      for c in geometry.neighbors {
        if geometry.spans_lattice(a, b, c) { found.push([a, b, c]) }
      }
    }
  }

  found
}

// Two settings that have the same key fit the lattice's shape equally well, in every cell.
fn shape_key(setting: Setting, lattice: Lattice) -> [Line; 4] {
  [a, b, c] = lattice.centring.from_primitive()
  var key = [line_of(a, setting), line_of(b, setting), line_of(c, setting), [0, 0, 0]]
  match lattice.shape {
    :cube | :box | :any_shape if lattice.centring != :c => key[..3].sort()
    :leaning_box => if lattice.centring != :c and key[0] > key[2] { key.swap(0, 2) }
    else => key[..2].sort()
  }

  // Reversing just one of a and b turns 120° into 60°, and changes this diagonal.
  if lattice.shape == :hexagonal_prism {
    key[3] = line_of([a[0] + b[0], a[1] + b[1], a[2] + b[2]], setting)
  }

  key
}

// A sum of the reduced cell's edges, which is the same for a vector and its reverse.
type Line = [Int; 3]

fn line_of(sums: Indices, setting: Setting) -> Line {
  [u, v, w] = setting
  x = sums[0] * u[0] + sums[1] * v[0] + sums[2] * w[0]
  y = sums[0] * u[1] + sums[1] * v[1] + sums[2] * w[1]
  z = sums[0] * u[2] + sums[1] * v[2] + sums[2] * w[2]
  if (x, y, z) > (0, 0, 0) { [x, y, z] } else { [-x, -y, -z] }
}

fn has_shape(edges: Edges, lattice: Lattice, limits: Limits = with_rounding) -> Bool {
  Edges { a, b, c } = edges
  match lattice.shape {
    :cube => limits.are_equal(a, b)
      and limits.are_equal(b, c)
      and limits.are_equal(a, c)
      and limits.is_box(edges)
    :hexagonal_prism =>
      limits.are_equal(a, b) and limits.meet_at(a, b, 120.0) and limits.is_upright(c, a, b)
    :square_prism => limits.are_equal(a, b) and limits.is_box(edges)
    :box => limits.is_box(edges)
    :leaning_box => are_shortest(a, c, lattice.centring) and limits.is_upright(b, a, c)
    :any_shape => true
  }
}

fn Limits.is_box(self, edges: Edges) -> Bool {
  Edges { a, b, c } = edges
  @meet_at(a, b, 90.0) and @is_upright(c, a, b)
}

fn Limits.is_upright(self, axis: Vector, first: Vector, second: Vector) -> Bool {
  @meet_at(axis, first, 90.0) and @meet_at(axis, second, 90.0)
}

// Whether neither edge of a monoclinic cell could be shortened by adding the other. Two long ones
// can be nearly parallel, and a tilted b would then be at right angles to both.
fn are_shortest(a: Vector, c: Vector, centring: Centring) -> Bool {
  step = if centring == :c { 2.0 } else { 1.0 }  // Only a + 2c keeps the same face centred.
  2.0 * a.dot(c).abs() <= min(a.dot(a), step * c.dot(c)) + slack
}

// This keeps the floats' rounding from deciding a tie.
const slack = 1e-7

fn Limits.are_equal(self, first: Vector, second: Vector) -> Bool {
  (first.length() - second.length()).abs() <= @length
}

fn Limits.meet_at(self, first: Vector, second: Vector, degrees: F64) -> Bool {
  (first.degrees_to(second) - degrees).abs() <= @angle
}

// ## The conventional cell

// Returns the conventional edges that fit `lattice` best, or come nearest if none fit.
pub fn conventional_edges(reduced: Cell, lattice: Lattice) -> Edges {
  edges = Edges.of_cell(reduced)
  if lattice == :triclinic_p { return edges }

  all = settings[Int(lattice)]
  var fitting = fitting_settings(edges, lattice, without_rounding)

  // These come second, or a cell that was stored before they counted might be shown differently.
  if fitting.is_empty() { fitting = fitting_settings(edges, lattice, with_rounding) }

  best = (if fitting.is_empty() { all[..] } else { fitting[..] }).min_by(
    setting => misfit(in_setting(edges, setting, lattice), lattice)
  )
  in_standard_order(in_setting(edges, best else panic("a cell has settings"), lattice), lattice)
}

fn fitting_settings(edges: Edges, lattice: Lattice, limits: Limits) -> List<Setting> {
  nearly_upright(edges, lattice)
    .filter(setting => has_shape(in_setting(edges, setting, lattice), lattice, limits))
}

// A search may need the conventional cell of every stored one. So this quickly leaves out the
// settings that can't fit, since every shape but the last has an axis that's upright to the others.
fn nearly_upright(edges: Edges, lattice: Lattice) -> List<Setting> {
  directions = lines.map(line => edges.sum(line).direction())
  most_cosine = (2.0 * angle_tolerance).to_radians()
  var found = List<Setting>()
  for at, [axis, first, second] in axis_and_others[Int(lattice)] {
    if directions[axis].dot(directions[first]).abs() <= most_cosine
        and directions[axis].dot(directions[second]).abs() <= most_cosine {
      found.push(settings[Int(lattice)][at])
    }
  }

  found
}

// Every line that a conventional edge can lie along, in order.
const lines: List<Line> =
  List.filled_by(343, n => [n / 49 - 3, n / 7 % 7 - 3, n % 7 - 3]).filter(line => line > [0, 0, 0])

// The edges of each of `settings`, as places in `lines`, with the upright one first.
const axis_and_others =
  Lattice.all.map(lattice => settings[Int(lattice)].map(setting => places_of(setting, lattice)))

fn places_of(setting: Setting, lattice: Lattice) -> [Size; 3] {
  [a, b, c] = lattice.centring.from_primitive()
  var places = [
    place_of(line_of(c, setting)),
    place_of(line_of(a, setting)),
    place_of(line_of(b, setting)),
  ]
  if lattice.shape == :leaning_box { places.swap(0, 2) }
  places
}

fn place_of(wanted: Line) -> Size { lines.partition_point(line => line < wanted) }

// The sum of the squares of the errors, each as a share of its tolerance.
fn misfit(edges: Edges, lattice: Lattice) -> F64 {
  Edges { a, b, c } = edges
  (alpha, beta) = (angle_misfit(b, c, 90.0), angle_misfit(a, c, 90.0))
  gamma = angle_misfit(a, b, if lattice.shape == :hexagonal_prism { 120.0 } else { 90.0 })
  match lattice.shape {
    :cube => alpha + beta + gamma + length_misfit(a, b) + length_misfit(b, c) + length_misfit(a, c)
    :hexagonal_prism | :square_prism => alpha + beta + gamma + length_misfit(a, b)
    :box => alpha + beta + gamma
    :leaning_box => if are_shortest(a, c, lattice.centring) {
      alpha + gamma
    } else {
      F64.infinity()
    }
    :any_shape => 0.0
  }
}

fn length_misfit(first: Vector, second: Vector) -> F64 {
  ((first.length() - second.length()) / length_tolerance).powi(2)
}

fn angle_misfit(first: Vector, second: Vector, degrees: F64) -> F64 {
  ((first.degrees_to(second) - degrees) / angle_tolerance).powi(2)
}

// These changes keep the shape, and the points that the centring adds.
fn in_standard_order(edges: Edges, lattice: Lattice) -> Edges {
  var axes = [edges.a, edges.b, edges.c]
  match lattice.shape {
    :cube | :box if lattice.centring != :c => axes.sort_by(axis => axis.length())
    :cube | :box | :square_prism => axes[..2].sort_by(axis => axis.length())
    :leaning_box => {
      if lattice.centring != :c and edges.a.length() > edges.c.length() { axes.swap(0, 2) }
      if edges.a.dot(edges.c) > 0.0 { axes[2] = axes[2].reversed() }
    }
    :hexagonal_prism | :any_shape => {}
  }

  Edges { a: axes[0], b: axes[1], c: axes[2] }
}
