// A reduced cell's settings as a lattice type: the ways to choose that type's conventional edges.

import ./geometry { Edges, Indices, Vector }
import ./lattice { Lattice }
import ./shape { Limits }

// The conventional edges that a reduced cell would have as this type, in each setting.
pub fn all_settings(reduced: Edges, lattice: Lattice) -> List<Edges> {
  plans[Int(lattice)].settings.map(setting => in_setting(reduced, setting.primitive, lattice))
}

// Those of `all_settings` that have the type's shape, in the same order.
pub fn fitting_settings(reduced: Edges, lattice: Lattice, limits: Limits) -> List<Edges> {
  plan = plans[Int(lattice)]
  plan.nearly_fitting(reduced, limits).filter_map(at => {
    edges = in_setting(reduced, plan.settings[at].primitive, lattice)
    if lattice.shape.fits(edges, lattice.centring, limits) { edges } else { none }
  })
}

// The edges of a primitive cell, as sums of the reduced cell's.
type Primitive = [Indices; 3]

fn in_setting(reduced: Edges, primitive: Primitive, lattice: Lattice) -> Edges {
  reduced.combined(primitive).combined(lattice.centring.from_primitive())
}

// ## Finding the settings that fit quickly

// A search may need the conventional cell of every stored one, and a type has up to thousands of
// settings. But their edges lie along a few lines, and many need the same two at right angles.
data Plan {
  settings: List<Setting> = [],
  lines: List<Line> = [],
  by_first_angle: Map<RightAngle?, List<Size>> = Map(),  // These are places in `settings`.
}

data Setting { primitive: Primitive, right_angles: List<RightAngle> }

// Two lines that have to be at right angles, as places in `lines`.
type RightAngle = (Int, Int)

// Returns the places of the settings whose right angles are nearly right, in order. Near 90° the
// cosine is about the error in radians, and twice the limit is allowed to be safe.
fn Plan.nearly_fitting(self, reduced: Edges, limits: Limits) -> List<Size> {
  directions = @lines.map(line => reduced.sum(line).direction())
  most_cosine = (2.0 * limits.angle).to_radians()
  var found = List<Size>()
  for first_angle, places in @by_first_angle {
    if first_angle is some(angle) and cosine_of(angle, directions) > most_cosine { continue }

    for at in places {
      if @settings[at].right_angles.all(angle => cosine_of(angle, directions) <= most_cosine) {
        found.push(at)
      }
    }
  }

  found.sorted()
}

fn cosine_of(angle: RightAngle, directions: [Vector]) -> F64 {
  directions[angle.0].dot(directions[angle.1]).abs()
}

const plans = Lattice.all.map(lattice => Plan(lattice))

// Most settings only reverse or reorder the conventional edges of an earlier one, and are left out.
// Their order decides which of those a stored cell is shown in, so it mustn't change.
fn Plan.new(lattice: Lattice) -> Plan {
  var plan = Plan {}, seen = Set<[Line; 4]>()
  for primitive in primitives {
    if seen.add(shape_key(primitive, lattice)) { plan.add(primitive, lattice) }
  }

  plan
}

fn Plan.add(edit self, primitive: Primitive, lattice: Lattice) {
  var places = List<Size>()
  for edge in lattice.centring.from_primitive() {
    line = line_of(edge, primitive)
    @lines.push_unique(line)
    places.push(@lines.find(line) else panic("it was just added"))
  }

  right_angles = lattice.shape.right_angles().map(pair => {
    (first, second) = (places[pair.first], places[pair.second])
    (min(first, second), max(first, second))
  })

  @by_first_angle.get_or_insert(right_angles.first(), []).push(@settings.size)
  @settings.push(Setting { primitive, right_angles })
}

// ## Telling settings apart

const primitives = list_primitives()

fn list_primitives() -> List<Primitive> {
  var found = List<Primitive>()
  for a in geometry.neighbors {
    if a > [0, 0, 0] { continue }  // Reversing all three edges leaves the same shape.
    for b in geometry.neighbors {
      for c in geometry.neighbors {
        if geometry.spans_lattice(a, b, c) { found.push([a, b, c]) }
      }
    }
  }

  found
}

// Two settings that have the same key fit the lattice's shape equally well, in every cell.
fn shape_key(primitive: Primitive, lattice: Lattice) -> [Line; 4] {
  [a, b, c] = lattice.centring.from_primitive()
  var key = [line_of(a, primitive), line_of(b, primitive), line_of(c, primitive), [0, 0, 0]]
  match lattice.shape {
    :cube | :box | :any_shape if lattice.centring != :c => key[..3].sort()
    :leaning_box => if lattice.centring != :c and key[0] > key[2] { key.swap(0, 2) }
    else => key[..2].sort()
  }

  // Reversing just one of a and b turns 120° into 60°, and changes this diagonal.
  if lattice.shape == :hexagonal_prism {
    key[3] = line_of([a[0] + b[0], a[1] + b[1], a[2] + b[2]], primitive)
  }

  key
}

// A sum of the reduced cell's edges, which is the same for a vector and its reverse.
type Line = [Int; 3]

fn line_of(sums: Indices, primitive: Primitive) -> Line {
  [u, v, w] = primitive
  x = sums[0] * u[0] + sums[1] * v[0] + sums[2] * w[0]
  y = sums[0] * u[1] + sums[1] * v[1] + sums[2] * w[1]
  z = sums[0] * u[2] + sums[1] * v[2] + sums[2] * w[2]
  if (x, y, z) > (0, 0, 0) { [x, y, z] } else { [-x, -y, -z] }
}
