import random { Rng }
import ./centring { Centring }
import ./niggli
import ./samples { Numbers, between, cell_of, measured, special_cell, values_of, volume_of }
import ./symmetry

const absolute = Tolerance { length: 0.05, angle: 0.5 }

test "a difference of exactly the tolerance is a match, and any more than rounding isn't" {
  cell = Cell { a: 10, b: 12, c: 15, alpha: 95, beta: 100, gamma: 105 }
  expect reduced_cells_match(cell, cell, Tolerance { length: 0, angle: 0 })
  expect reduced_cells_match(
    cell,
    Cell { a: 10.05, b: 11.95, c: 15.05, alpha: 94.5, beta: 100.5, gamma: 105.5 },
    absolute,
  )

  other = each(
    Cell { ..cell, a: 10.050011 },
    Cell { ..cell, b: 11.949989 },
    Cell { ..cell, c: 15.050011 },
    Cell { ..cell, alpha: 95.5001 },
    Cell { ..cell, beta: 99.4999 },
    Cell { ..cell, gamma: 105.5001 },
  )
  expect not reduced_cells_match(cell, other, absolute)
}

test "the percent is of the shorter length, and adds to the ångströms" {
  cell = Cell { a: 10, b: 12, c: 15, alpha: 95, beta: 100, gamma: 105 }
  longer = Cell { ..cell, a: 10.15, b: 12.17, c: 15.2 }
  expect reduced_cells_match(cell, longer, usual_tolerance)
    and reduced_cells_match(longer, cell, usual_tolerance)

  beyond = each(
    Cell { ..longer, a: 10.150010000001 },
    Cell { ..longer, b: 12.170010000001 },
    Cell { ..longer, c: 15.200010000001 },
  )
  expect not reduced_cells_match(cell, beyond, usual_tolerance)
    and not reduced_cells_match(beyond, cell, usual_tolerance)
}

test "the percent is the same in another setting, up to an exact tie" {
  acute = Cell { a: 10, b: 12, c: 15, alpha: 89.99, beta: 77, gamma: 89.99 }
  obtuse = Cell { a: 10.15, b: 12.17, c: 15.2, alpha: 90.01, beta: 103, gamma: 90.01 }
  expect reduced_cells_match(acute, obtuse, usual_tolerance)
    and not reduced_cells_match(acute, obtuse, absolute)

  // This one would be refused by its reduced lengths, before any setting was tried.
  beyond = Cell { ..obtuse, a: 10.150011 }
  expect has_setting_near(acute, obtuse, usual_tolerance)
    and has_setting_near(obtuse, acute, usual_tolerance)
  expect not has_setting_near(acute, beyond, usual_tolerance)
    and not has_setting_near(beyond, acute, usual_tolerance)
}

test "a monoclinic cell matches itself on either side of a right angle" {
  sucrose = Cell { a: 7.7585, b: 8.705, c: 10.8633, alpha: 90.01, beta: 102.945, gamma: 90.01 }
  (first, second) = (niggli.reduce(sucrose), niggli.reduce(Cell { ..sucrose, alpha: 89.99 }))
  expect first.beta == 102.945 and second.beta == 77.055
  expect reduced_cells_match(first, second, usual_tolerance)
  expect reduced_cells_match(first, second, Tolerance { length: 0, angle: 0.02 })
  expect not reduced_cells_match(first, second, Tolerance { length: 0, angle: 0.0199 })
}

test "lattices with the same lengths can still differ" {
  acute = Cell { a: 5, b: 6, c: 7, alpha: 80, beta: 80, gamma: 80 }
  expect not reduced_cells_match(
    acute,
    Cell { ..acute, alpha: 100, beta: 100, gamma: 100 },
    usual_tolerance,
  )
}

// No diagonal of these cells can stand in for an edge, and no angle is near enough to 90° to flip.
test "equal lengths don't make a match if any one angle is out" (seed: u64) {
  var rng = random.new(seed)
  most = between(edit rng, 0.0, 1.5)
  tolerance = Tolerance { length: 0.05, angle: cell.degrees(most) }
  var values = [10.0, 12.0, 15.0, 0.0, 0.0, 0.0]
  for at in 3..6 { values[at] = between(edit rng, 94.0, 103.0) }

  for at in 3..6 {
    for sign in [-1.0, 1.0] {
      var within = copy values, beyond = copy values
      within[at] += sign * most * 0.999
      beyond[at] += sign * (most + between(edit rng, 0.0001, 2.0))
      expect reduced_cells_match(cell_of(values), cell_of(within), tolerance)
      expect not reduced_cells_match(cell_of(values), cell_of(beyond), tolerance)
    }
  }
}

test "a second measurement that's good to 0.005 Å and 0.05° is found, in any setting" {
  var rng = random.new(each(0..10))
  for _ in 0..300 {
    crystal = values_of(special_cell(edit rng))
    first = measured(edit rng, crystal, 0.005, 0.05)
    second = samples.in_another_setting(edit rng, measured(edit rng, crystal, 0.005, 0.05))
    expect reduced_cells_match(
      niggli.reduce(cell_of(first)),
      niggli.reduce(cell_of(second)),
      absolute,
    )
  }
}

// Whatever settings are tried, they all have their cell's volume. Half a degree in each angle of a
// reduced cell changes that by under 4%.
test "cells of clearly different volumes never match, though their lengths are the same" {
  var rng = random.new(each(0..10)), differing = 0
  for _ in 0..1000 {
    (first, second) = (special_cell(edit rng), special_cell(edit rng))
    if (first.a, first.b, first.c) != (second.a, second.b, second.c) { continue }
    if (volume_of(values_of(first)) / volume_of(values_of(second)) - 1.0).abs() > 0.04 {
      expect not reduced_cells_match(first, second, Tolerance { length: 0, angle: 0.5 })
      differing += 1
    }
  }

  expect differing >= 10
}

fn are_near(first: [F64], second: [F64], most: F64, percent: F64 = 0.0) -> Bool {
  for at, value in first {
    if (value - second[at]).abs() > most + min(value, second[at]) * percent / 100.0 { return false }
  }

  true
}

// The slow, obvious way: it tries every matrix of -1, 0 and 1.
fn has_setting_near_plainly(cell: Numbers, target: Numbers, percent: F64) -> Bool {
  for number in 0..3.pow(9) {
    var m: samples.Matrix = [[0.0; 3]; 3]
    for at in 0..9 { m[at / 3][at % 3] = F64(number / 3.pow(at) % 3 - 1) }
    var determinant = 0.0
    for i in 0..3 {
      (j, k) = ((i + 1) % 3, (i + 2) % 3)
      determinant += m[0][i] * (m[1][j] * m[2][k] - m[1][k] * m[2][j])
    }

    if determinant != 1.0 { continue }
    setting = samples.transformed(cell, m)
    if are_near(setting[..3], target[..3], 0.05001, percent)
        and are_near(setting[3..], target[3..], 0.5) {
      return true
    }
  }

  false
}

test "cells near the edge of the tolerance are judged as the plain search judges them" {
  (tolerance, error) = each((absolute, 0.03), (usual_tolerance, 0.08))
  percent = F64(tolerance.percent)
  var rng = random.new(each(0..10)), matches = 0
  for _ in 0..30 {
    crystal = values_of(special_cell(edit rng))
    first = niggli.reduce(cell_of(measured(edit rng, crystal, error, 0.5)))
    second = niggli.reduce(cell_of(measured(edit rng, crystal, error, 0.5)))
    (x, y) = (values_of(first), values_of(second))
    expected = are_near(x[..3], y[..3], 0.05001, percent)
      and (has_setting_near_plainly(x, y, percent) or has_setting_near_plainly(y, x, percent))
    expect reduced_cells_match(first, second, tolerance) == expected
    if expected { matches += 1 }
  }

  expect 0 < matches < 30
}

// ## A second measurement at the usual tolerance
// How large and how rough one can be, and still be found. README.md gives these figures.

const shortest_edge = 3.0
const longest_edge = 500.0

// Most errors are as large as they may be, since misses come from several of those together.
fn remeasured(edit rng: Rng, crystal: Numbers, angstroms: F64, degrees: F64) -> Cell {
  var values = crystal
  for at, edit value in values {
    share = [-1.0, 1.0, between(edit rng, -1.0, 1.0)][rng.below(3)]
    value += share * (if at < 3 { angstroms } else { degrees })
  }

  niggli.reduce(cell_of(samples.in_another_setting(edit rng, values)))
}

fn is_found_again(edit rng: Rng, crystal: Numbers, angstroms: F64, degrees: F64) -> Bool {
  first = remeasured(edit rng, crystal, angstroms, degrees)
  second = remeasured(edit rng, crystal, angstroms, degrees)
  reduced_cells_match(first, second, usual_tolerance)
}

// Edges that are equal, or nearly so, can change places in the reduced cell.
fn edge_beside(edit rng: Rng, edge: F64) -> F64 {
  ratio = [1.0, between(edit rng, 0.99, 1.01), between(edit rng, 1.0, 10.0)][rng.below(3)]
  (if rng.below(2) == 0 { edge * ratio } else { edge / ratio }).clamp(shortest_edge, longest_edge)
}

fn symmetric_crystal(edit rng: Rng) -> Numbers {
  a = shortest_edge * (longest_edge / shortest_edge).pow(rng.float())
  (b, c) = (edge_beside(edit rng, a), edge_beside(edit rng, a))
  match rng.below(6) {
    0 => [a, a, a, 60.0, 60.0, 60.0]
    1 => [a, a, a, 109.47122, 109.47122, 109.47122]
    2 => [a, a, c, 90.0, 90.0, 90.0]
    3 => [a, b, c, 90.0, 90.0, 90.0]
    else => [a, a, c, 90.0, 90.0, 120.0]
  }
}

test "a cubic, hexagonal or right-angled crystal is found again, if it's good to 0.01 Å and 0.2°" {
  var rng = random.new(each(0..10))
  for _ in 0..2000 {
    crystal = symmetric_crystal(edit rng)
    expect is_found_again(edit rng, crystal, 0.01, 0.2)
  }
}

test "an oblique crystal of any size is found again, if it's good to 0.005 Å and 0.05°" {
  var rng = random.new(each(0..10))
  for _ in 0..2000 {
    var crystal = values_of(samples.special_cell(edit rng))
    scale = (longest_edge / crystal[2]).pow(rng.float())
    for at in 0..3 { crystal[at] *= scale }
    expect is_found_again(edit rng, crystal, 0.005, 0.05)
  }
}

// A protein's conventional cell. Its edges are too unlike to change places or to gain symmetry.
fn centred_crystal(edit rng: Rng, lattice: Lattice) -> Numbers {
  a = between(edit rng, 30.0, 150.0)
  b = a * between(edit rng, 1.05, 1.35)
  c = a * between(edit rng, 1.5, 1.65)
  match lattice {
    :tetragonal_i => [a, a, [b, c, a * a / c][rng.below(3)], 90.0, 90.0, 90.0]
    :rhombohedral_r => [a, a, [c, 2.0 * c, a * a / b][rng.below(3)], 90.0, 90.0, 120.0]
    :monoclinic_c => [c, a, b, 90.0, between(edit rng, 92.0, 115.0), 90.0]
    else => [a, b, c, 90.0, 90.0, 90.0]
  }
}

fn finds(sought: Cell, stored: Cell, tolerance: Tolerance = usual_tolerance) -> Bool {
  lattice = symmetry.lattice_of(stored)
  is_match(Sought(sought, symmetry.lattice_of(sought)), stored, lattice, tolerance)
}

test "a centred crystal is found again in any setting, if its lengths have changed by up to 0.9%" {
  lattice: Lattice = each(
    :tetragonal_i, :rhombohedral_r, :orthorhombic_c, :orthorhombic_i, :orthorhombic_f,
    :monoclinic_c,
  )
  var rng = random.new(Int(lattice))
  for _ in 0..500 {
    crystal = centred_crystal(edit rng, lattice)
    var swollen = copy crystal
    for at in 0..3 { swollen[at] *= 1.0 + between(edit rng, -0.009, 0.009) }
    if crystal[0] == crystal[1] { swollen[1] = swollen[0] }

    first = niggli.reduce(cell_of(crystal), lattice.centring)
    primitive = values_of(niggli.reduce(cell_of(swollen), lattice.centring))
    second = niggli.reduce(cell_of(samples.in_another_setting(edit rng, primitive)))
    expect finds(first, second) and finds(second, first)
  }
}

// The short edge is one of the reduced cell's too, and the others are too long for an angle to
// move.
test "a length that's exactly the tolerance out is found with any centring, and no more than that" {
  centring = each(Centring.all)
  (tolerance, percent) = each((Tolerance { length: 0.05, angle: 0.5 }, 0.0), (usual_tolerance, 1.0))
  var rng = random.new(Int(centring))
  for _ in 0..100 {
    short = F64(rng.between(1500, 50_000)) / 1000.0
    (b, c) = (short * between(edit rng, 6.0, 7.0), short * between(edit rng, 8.0, 9.0))
    longest = short + 0.05 + short * percent / 100.0
    [stored, at_limit, beyond] = [short, longest, longest + 0.00002].map(edge => {
      values = if centring == :r {
        [b, b, edge, 90.0, 90.0, 120.0]
      } else {
        [edge, b, c, 90.0, 90.0, 90.0]
      }

      niggli.reduce(cell_of(values), centring)
    }) else panic("there are three")

    expect finds(stored, at_limit, tolerance) and finds(at_limit, stored, tolerance)
    expect not finds(stored, beyond, tolerance) and not finds(beyond, stored, tolerance)
  }
}
