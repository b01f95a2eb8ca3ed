// Compares two cells within a tolerance.
//
// Comparing the six reduced numbers isn't enough, because the Niggli form jumps. If a right angle
// is measured as 89.99° one day and 90.01° the next, a beta of 77° becomes 103°. So each cell is
// also tried in its other settings, which are other choices of edges in its lattice.
//
// A centred cell's reduced angles also depend on its conventional lengths, and 1% in those can move
// one by a degree. So centred cells are compared by their conventional cells too.

part matching_spec

import ./cell { Angle, Angstroms, Cell, Degrees, Length, LongLength }
import ./conventional { Conventional }
import ./geometry { Edges, Indices, Vector }
import ./lattice { Lattice }

pub type LengthTolerance = Angstroms where 0 <= it <= 5000
pub type AngleTolerance = Degrees where 0 <= it <= 180
pub type Percent = Decimal(16)
pub type PercentTolerance = Percent where 0 <= it <= 100

// Two lengths may differ by `length`, plus `percent` of the shorter, plus `for_rounding`. Two
// angles may differ by `angle`, with nothing for rounding. A difference of exactly that much is
// within it.
pub data Tolerance { length: LengthTolerance, percent: PercentTolerance = 0, angle: AngleTolerance }

// For a search that gives none, and for deciding whether an upload is new.
pub const usual_tolerance = Tolerance { length: 0.05, percent: 1, angle: 0.5 }

// Reduction rounds a centred cell's lengths, which can take two that were sent exactly the
// tolerance apart just past it.
const for_rounding: Angstroms = 0.00001

// The most by which another length can differ from this one, and still agree with it.
pub fn Tolerance.reach(self, length: LongLength) -> Angstroms {
  // A search relies on this to leave out no match, whether it's longer or shorter.
  claim every other: LongLength {
    if length_agrees(length, other, self) { length - result <= other <= length + result }
  }

  // Rounding down changes no answer, since a difference of lengths has no more places than this.
  share = Angstroms(length).mul_div_decimal(Percent(@percent), 100, :down)
  @length + for_rounding + (share else panic("a share is at most the whole length"))
}

fn Tolerance.admits(self, first: LongLength, second: LongLength) -> Bool {
  claim result == length_agrees(first, second, self)

  (first - second).abs() <= @reach(min(first, second))
}

fn Tolerance.admits_lengths(self, first: [LongLength; 3], second: [LongLength; 3]) -> Bool {
  @admits(first[0], second[0]) and @admits(first[1], second[1]) and @admits(first[2], second[2])
}

fn Tolerance.admits_angles(self, first: [Angle; 3], second: [Angle; 3]) -> Bool {
  (first[0] - second[0]).abs() <= @angle
    and (first[1] - second[1]).abs() <= @angle
    and (first[2] - second[2]).abs() <= @angle
}

// A cell that's compared with many others, and so has its conventional cell worked out once.
pub type Sought {
  pub readonly reduced: Cell,
  pub readonly lattice: Lattice,
  pub readonly conventional: Conventional,
}

pub fn Sought.new(reduced: Cell, lattice: Lattice) -> Sought {
  claim result.reduced == reduced and result.lattice == lattice
  claim identical(result.conventional, Conventional.of_cell(reduced, lattice))

  Sought { reduced, lattice, conventional: Conventional.of_cell(reduced, lattice) }
}

// `lattice` is the type that the cell was stored with, which decides its conventional cell.
pub fn is_match(sought: Sought, stored: Cell, lattice: Lattice, tolerance: Tolerance) -> Bool {
  claim if reduced_cells_match(sought.reduced, stored, tolerance) { result }
  claim if Conventional.of_cell(stored, lattice) returns shown {
    result
      == (reduced_cells_match(sought.reduced, stored, tolerance)
        or (lengths_agree(sought.reduced, stored, tolerance)
          and centred_cells_agree(sought.conventional, shown, tolerance)))
  }

  // A search relies on this, since it only looks at the cells that have such lengths.
  claim if result { lengths_agree(sought.reduced, stored, tolerance) }

  if reduced_cells_match(sought.reduced, stored, tolerance) { return true }

  centring = sought.conventional.centring
  if centring == :p or centring != lattice.centring { return false }
  if not tolerance.admits_lengths(sought.reduced.lengths(), stored.lengths()) { return false }

  conventional = Conventional.of_cell(stored, lattice)
  tolerance.admits_lengths(sought.conventional.lengths(), conventional.lengths())
    and tolerance.admits_angles(sought.conventional.angles(), conventional.angles())
}

pub proof fn order_makes_no_difference(
  first: Cell,
  first_lattice: Lattice,
  second: Cell,
  second_lattice: Lattice,
  tolerance: Tolerance,
) {
  claim if Sought(first, first_lattice) returns one
      and Sought(second, second_lattice) returns other {
    if is_match(one, second, second_lattice, tolerance) returns forward
        and is_match(other, first, first_lattice, tolerance) returns backward {
      forward == backward
    }
  }
}

pub fn reduced_cells_match(first: Cell, second: Cell, tolerance: Tolerance) -> Bool {
  claim if lengths_agree(first, second, tolerance) and angles_agree(first, second, tolerance) {
    result
  }

  claim if result { lengths_agree(first, second, tolerance) }

  // Angles that don't agree are refused, unless one of the cells has a setting in which they do.
  claim if not angles_agree(first, second, tolerance) {
    result
      == (lengths_agree(first, second, tolerance)
        and (agrees_in_some_setting(first, second, tolerance)
          or agrees_in_some_setting(second, first, tolerance)))
  }

  if not tolerance.admits_lengths(first.lengths(), second.lengths()) { return false }

  tolerance.admits_angles(first.angles(), second.angles())
    or has_setting_near(first, second, tolerance)
    or has_setting_near(second, first, tolerance)
}

// Whether `cell`'s lattice has three edges whose lengths and angles are all near `target`'s.
fn has_setting_near(cell: Cell, target: Cell, tolerance: Tolerance) -> Bool {
  claim result == agrees_in_some_setting(cell, target, tolerance)

  edges = Edges.of_cell(cell)

  // Reversing all three edges leaves the same cell, so `a` needs only one of its directions.
  for_a = neighbors_near(edges, target.a, tolerance).filter(a => a.indices > [0, 0, 0])
  for_b = neighbors_near(edges, target.b, tolerance)
  for_c = neighbors_near(edges, target.c, tolerance)
  alpha = CosineRange.around(target.alpha, tolerance.angle)
  beta = CosineRange.around(target.beta, tolerance.angle)
  gamma = CosineRange.around(target.gamma, tolerance.angle)

  // The search judges each setting that it tries rightly, and it tries every one that agrees.
  prove every a in for_a {
    every b in for_b {
      every c in for_c {
        agrees_in_setting(cell, a.indices, b.indices, c.indices, target, tolerance)
          == (gamma.fits(a, b)
            and alpha.fits(b, c)
            and beta.fits(a, c)
            and geometry.spans_lattice(a.indices, b.indices, c.indices))
      }
    }
  } by {
    angles_decide(cell, a, b, c, target, tolerance)
  }

  prove every i: Indices {
    every j: Indices {
      every k: Indices {
        if agrees_in_setting(cell, i, j, k, target, tolerance) {
          (any a in for_a { a.indices == i })
            and (any b in for_b { b.indices == j })
            and (any c in for_c { c.indices == k })
        }
      }
    }
  } by {
    geometry.edges_are_neighbors(i, j, k)
  }

  for_a.any(a => for_b.any(b => {
    gamma.fits(a, b) and for_c.any(c => {
      alpha.fits(b, c)
        and beta.fits(a, c)
        and geometry.spans_lattice(a.indices, b.indices, c.indices)
    })
  }))
}

// Other settings are worked out in floats. This keeps their rounding from deciding a tie.
const slack = 1e-10

data Neighbor { indices: Indices, direction: Vector }

fn neighbors_near(edges: Edges, length: Length, tolerance: Tolerance) -> List<Neighbor> {
  claim every near in result { is_near_neighbor(near, edges, length, tolerance) }
  claim every indices: Indices {
    if geometry.neighbors.has(indices) and has_length(edges.vector(indices), length, tolerance) {
      any near in result { near.indices == indices }
    }
  }

  (wanted, share) = (F64(length), F64(tolerance.percent) / 100.0)
  fixed = F64(tolerance.length + for_rounding)
  geometry.neighbors.filter_map(indices => {
    vector = edges.vector(indices)
    found = vector.length()
    if (found - wanted).abs() > fixed + share * min(found, wanted) + slack { return none }
    Neighbor { indices, direction: vector.direction() }
  })
}

data CosineRange { low: F64, high: F64 }

fn CosineRange.around(angle: Angle, tolerance: AngleTolerance) -> CosineRange {
  CosineRange {
    low: cell.cosine(min(angle + tolerance, 180)) - slack,
    high: cell.cosine(max(angle - tolerance, 0)) + slack,
  }
}

fn CosineRange.fits(self, first: Neighbor, second: Neighbor) -> Bool {
  @low <= first.direction.dot(second.direction) <= @high
}
