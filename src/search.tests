// How large and how rough a second measurement can be, and still be found at the usual tolerance.
// README.md gives these figures.
import random { Rng }
import ./centring { Centring }
import ./niggli
import ./samples { Numbers, between, cell_of, values_of }

const shortest_edge = 3.0
const longest_edge = 500.0

// Most errors are as large as they may be, since misses come from several of those together.
fn remeasured(edit rng: Rng, crystal: Numbers, angstroms: F64, degrees: F64) -> Cell {
  var values = crystal
  for at, edit value in values {
    share = [-1.0, 1.0, between(edit rng, -1.0, 1.0)][rng.below(3)]
    value += share * (if at < 3 { angstroms } else { degrees })
  }

  niggli.reduce(cell_of(samples.in_another_setting(edit rng, values)))
}

fn is_found_again(edit rng: Rng, crystal: Numbers, angstroms: F64, degrees: F64) -> Bool {
  first = remeasured(edit rng, crystal, angstroms, degrees)
  second = remeasured(edit rng, crystal, angstroms, degrees)
  matching.reduced_cells_match(first, second, usual_tolerance)
}

// Edges that are equal, or nearly so, can change places in the reduced cell.
fn edge_beside(edit rng: Rng, edge: F64) -> F64 {
  ratio = [1.0, between(edit rng, 0.99, 1.01), between(edit rng, 1.0, 10.0)][rng.below(3)]
  (if rng.below(2) == 0 { edge * ratio } else { edge / ratio }).clamp(shortest_edge, longest_edge)
}

fn symmetric_crystal(edit rng: Rng) -> Numbers {
  a = shortest_edge * (longest_edge / shortest_edge).pow(rng.float())
  (b, c) = (edge_beside(edit rng, a), edge_beside(edit rng, a))
  match rng.below(6) {
    0 => [a, a, a, 60.0, 60.0, 60.0]
    1 => [a, a, a, 109.47122, 109.47122, 109.47122]
    2 => [a, a, c, 90.0, 90.0, 90.0]
    3 => [a, b, c, 90.0, 90.0, 90.0]
    else => [a, a, c, 90.0, 90.0, 120.0]
  }
}

test "a cubic, hexagonal or right-angled crystal is found again, if it's good to 0.01 Å and 0.2°" {
  var rng = random.new(each(0..10))
  for _ in 0..2000 {
    crystal = symmetric_crystal(edit rng)
    expect is_found_again(edit rng, crystal, 0.01, 0.2)
  }
}

test "an oblique crystal of any size is found again, if it's good to 0.005 Å and 0.05°" {
  var rng = random.new(each(0..10))
  for _ in 0..2000 {
    var crystal = values_of(samples.special_cell(edit rng))
    scale = (longest_edge / crystal[2]).pow(rng.float())
    for at in 0..3 { crystal[at] *= scale }
    expect is_found_again(edit rng, crystal, 0.005, 0.05)
  }
}

// A protein's conventional cell. Its edges are too unlike to change places or to gain symmetry.
fn centred_crystal(edit rng: Rng, lattice: Lattice) -> Numbers {
  a = between(edit rng, 30.0, 150.0)
  b = a * between(edit rng, 1.05, 1.35)
  c = a * between(edit rng, 1.5, 1.65)
  match lattice {
    :tetragonal_i => [a, a, [b, c, a * a / c][rng.below(3)], 90.0, 90.0, 90.0]
    :rhombohedral_r => [a, a, [c, 2.0 * c, a * a / b][rng.below(3)], 90.0, 90.0, 120.0]
    :monoclinic_c => [c, a, b, 90.0, between(edit rng, 92.0, 115.0), 90.0]
    else => [a, b, c, 90.0, 90.0, 90.0]
  }
}

fn finds(sought: Cell, stored: Cell, tolerance: Tolerance = usual_tolerance) -> Bool {
  lattice = symmetry.lattice_of(stored)
  matching.is_match(Sought(sought, symmetry.lattice_of(sought)), stored, lattice, tolerance)
}

test "a centred crystal is found again in any setting, if its lengths have changed by up to 0.9%" {
  lattice: Lattice = each(
    :tetragonal_i, :rhombohedral_r, :orthorhombic_c, :orthorhombic_i, :orthorhombic_f,
    :monoclinic_c,
  )
  var rng = random.new(Int(lattice))
  for _ in 0..500 {
    crystal = centred_crystal(edit rng, lattice)
    var swollen = copy crystal
    for at in 0..3 { swollen[at] *= 1.0 + between(edit rng, -0.009, 0.009) }
    if crystal[0] == crystal[1] { swollen[1] = swollen[0] }

    first = niggli.reduce(cell_of(crystal), lattice.centring)
    primitive = values_of(niggli.reduce(cell_of(swollen), lattice.centring))
    second = niggli.reduce(cell_of(samples.in_another_setting(edit rng, primitive)))
    expect finds(first, second) and finds(second, first)
  }
}

// The short edge is one of the reduced cell's too, and the others are too long for an angle to
// move.
test "a length that's exactly the tolerance out is found with any centring, and no more than that" {
  centring = each(Centring.all)
  (tolerance, percent) = each((Tolerance { length: 0.05, angle: 0.5 }, 0.0), (usual_tolerance, 1.0))
  var rng = random.new(Int(centring))
  for _ in 0..100 {
    short = F64(rng.between(1500, 50_000)) / 1000.0
    (b, c) = (short * between(edit rng, 6.0, 7.0), short * between(edit rng, 8.0, 9.0))
    longest = short + 0.05 + short * percent / 100.0
    [stored, at_limit, beyond] = [short, longest, longest + 0.00002].map(edge => {
      values = if centring == :r {
        [b, b, edge, 90.0, 90.0, 120.0]
      } else {
        [edge, b, c, 90.0, 90.0, 90.0]
      }

      niggli.reduce(cell_of(values), centring)
    }) else panic("there are three")

    expect finds(stored, at_limit, tolerance) and finds(at_limit, stored, tolerance)
    expect not finds(stored, beyond, tolerance) and not finds(beyond, stored, tolerance)
  }
}
