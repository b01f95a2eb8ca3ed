import random { Rng }
import ./niggli
import ./samples { Numbers, between, cell_of, centring_of, crystal_of, system_of, values_of }
import ./symmetry

fn Conventional.numbers(self) -> Numbers { [@a, @b, @c, @alpha, @beta, @gamma] }

fn shown_for(sent: Numbers, centring: Centring = :p) -> (Numbers, Centring) {
  reduced = niggli.reduce(cell_of(sent), centring)
  shown = Conventional.of_cell(reduced, symmetry.lattice_of(reduced))
  (shown.numbers(), shown.centring)
}

test "cells in other settings are shown as they're published" {
  expect shown_for([10.863, 8.711, 7.763, 90.0, 77.06, 90.0])
    == ([7.763, 8.711, 10.863, 90.0, 102.94, 90.0], :p)
  expect shown_for([5.4052, 4.9134, 4.9134, 60.0, 90.0, 90.0])
    == ([4.9134, 4.9134, 5.4052, 90.0, 90.0, 120.0], :p)
  expect shown_for([9.514, 3.785, 3.79, 90.0, 90.0, 90.0], :i)
    == ([3.785, 3.79, 9.514, 90.0, 90.0, 90.0], :i)
  expect shown_for([24.369, 10.4646, 12.866, 90.0, 90.0, 90.0], :f)
    == ([10.4646, 12.866, 24.369, 90.0, 90.0, 90.0], :f)
  expect shown_for([15.0, 12.0, 10.0, 105.0, 100.0, 95.0])
    == ([10.0, 12.0, 15.0, 95.0, 100.0, 105.0], :p)
  expect shown_for([5000.0, 5000.0, 5000.0, 60.0, 60.0, 60.0])
    == ([7071.0678, 7071.0678, 7071.0678, 90.0, 90.0, 90.0], :f)
}

// Other settings fit each of these too. A failure here means that stored cells would change.
test "the numbers stay as they were measured, in the setting that's always been shown" {
  (sent, centring): (Numbers, Centring) = each(
    ([4.0, 4.01, 4.015, 89.9, 89.85, 89.95], :p),
    ([5.0, 6.0, 7.0, 89.9, 89.9, 89.9], :p),
    ([5.0, 6.0, 7.0, 90.1, 90.1, 90.1], :p),
    ([5.0, 6.0, 7.0, 90.1, 100.0, 90.15], :p),
    ([5.0, 5.001, 7.0, 89.95, 89.98, 120.0], :p),
    ([5.0, 10.0, 7.0, 89.9, 89.95, 90.15], :c),
    ([2.0, 3.0, 4000.0, 90.0, 90.0, 90.0], :p),
  )
  expect shown_for(sent, centring) == (sent, centring)
}

// Another setting is nearer overall, but only fits with the allowance for rounding.
test "a cell at the tolerance stays in the setting that's always been shown" {
  expect shown_for([5.84, 5.87, 5.87, 89.9, 90.1, 89.8], :f)
    == ([4.1437, 4.1471, 10.1617, 89.878, 89.801, 120.2], :r)
}

test "a cell that doesn't fit its type is shown in the setting that comes nearest" {
  reduced = cell_of([5.0, 6.0, 7.0, 91.0, 100.0, 90.5])
  expect Conventional.of_cell(reduced, :monoclinic_p).numbers() == values_of(reduced)
  for lattice in Lattice.all {
    shown = Conventional.of_cell(reduced, lattice)
    expect samples.is_same_lattice(reduced, shown.numbers(), shown.centring, 0.002)
  }
}

// ## Drawn crystals

// A conventional cell of this type, with edges of 4 to 600 Å that differ up to fivefold.
fn any_crystal(edit rng: Rng, lattice: Lattice) -> Numbers {
  shortest = 4.0 * 30.0.pow(rng.float())
  var crystal = [0.0; 6]
  for at, edit value in crystal {
    value = if at < 3 {
      rounded(shortest * between(edit rng, 1.0, 5.0), 3)
    } else {
      rounded(between(edit rng, 70.0, 115.0), 2)
    }
  }

  if system_of(lattice) == "monoclinic" { crystal[4] += 15.0 }
  crystal_of(lattice, crystal)
}

// The rules for each type, with room for the rounding of the numbers that are shown.
fn expect_standard(shown: Conventional, lattice: Lattice, reduced: Cell) {
  (system, letter) = (system_of(lattice), centring_of(lattice))
  Conventional { a, b, c, alpha, beta, gamma, .. } = shown
  expect shown.centring == letter
  match system {
    "cubic" => expect are_equal([a, b, c]) and are_near([alpha, beta, gamma], 90.0)
    "tetragonal" => expect are_equal([a, b]) and are_near([alpha, beta, gamma], 90.0)
    "hexagonal" | "rhombohedral" =>
      expect are_equal([a, b]) and are_near([alpha, beta], 90.0) and are_near([gamma], 120.0)
    "orthorhombic" =>
      expect a <= b and (b <= c or letter == :c) and are_near([alpha, beta, gamma], 90.0)
    "monoclinic" => {
      expect beta >= 90.0 and (a <= c or letter == :c) and are_near([alpha, gamma], 90.0)

      // With C, only an even number of c's can be added to a.
      for times in [-2.0, -1.0, 1.0, 2.0] {
        step = if letter == :c { 2.0 * times } else { times }
        other = samples.transformed(shown.numbers(), [
          [1.0, 0.0, step],
          [0.0, 1.0, 0.0],
          [times, 0.0, 1.0],
        ])
        expect other[0] >= a * 0.9999 and other[2] >= c * 0.9999
      }
    }
    else => {
      for at, value in values_of(reduced) {
        expect (shown.numbers()[at] - value).abs() <= if at < 3 { 0.0000501 } else { 0.000501 }
      }
    }
  }
}

fn are_equal(lengths: [F64]) -> Bool { lengths.all(x => lengths.all(y => x - y <= 0.0201)) }
fn are_near(angles: [F64], ideal: F64) -> Bool { angles.all(x => (x - ideal).abs() <= 0.2005) }

test "a measured cell, its reduced cell and its conventional cell are of one lattice" {
  lattice = each(Lattice.all)
  var rng = random.new(Int(lattice))
  for _ in 0..150 {
    centring = centring_of(lattice)
    error = [0.0, 0.1, 1.0, 1.5][rng.below(4)]
    sent = samples.measured(edit rng, any_crystal(edit rng, lattice), 0.01 * error, 0.2 * error)
    reduced = niggli.reduce(cell_of(sent), centring)
    found = symmetry.lattice_of(reduced)
    shown = Conventional.of_cell(reduced, found)
    expect_standard(shown, found, reduced)

    rounding = 0.0001 * F64(reduced.c)
    expect samples.is_same_lattice(reduced, sent, centring, rounding)
    expect samples.is_same_lattice(reduced, shown.numbers(), shown.centring, rounding)

    points = F64(samples.points_of(shown.centring).size)
    expect (shown.volume - points * samples.volume_of(values_of(reduced))).abs() < 0.00051
  }
}

test "a conventional cell that's sent back is shown unchanged" {
  lattice = each(Lattice.all)
  var rng = random.new(Int(lattice)), compared = 0
  for _ in 0..100 {
    centring = centring_of(lattice)
    reduced = niggli.reduce(cell_of(any_crystal(edit rng, lattice)), centring)
    if symmetry.lattice_of(reduced) != lattice { continue }  // It has more symmetry by chance.

    published = Conventional.of_cell(reduced, lattice).numbers()
    expect shown_for(published, centring) == (published, centring)
    compared += 1
  }

  expect compared >= 80
}

test "any cell that's accepted has a conventional cell of its type" (
  cell: Cell,
  centring: Centring,
) {
  reduced = niggli.reduce(cell, centring) catch _ { return }
  found = symmetry.lattice_of(reduced)
  expect_standard(Conventional.of_cell(reduced, found), found, reduced)
}
