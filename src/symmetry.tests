import random { Rng }
import ./centring { Centring }
import ./conventional { conventional_edges }
import ./niggli
import ./samples {
  Numbers, between, cell_of, centring_of, crystal_of, on_primitive_axes, small_crystal,
}

fn found_for(conventional: Numbers, centring: Centring) -> Lattice {
  lattice_of(niggli.reduce(cell_of(on_primitive_axes(conventional, centring))))
}

test "well-known crystals" {
  expect found_for([3.359, 3.359, 3.359, 90.0, 90.0, 90.0], :p) == :cubic_p  // polonium
  expect found_for([2.8665, 2.8665, 2.8665, 90.0, 90.0, 90.0], :i) == :cubic_i  // iron
  expect found_for([5.43102, 5.43102, 5.43102, 90.0, 90.0, 90.0], :f) == :cubic_f  // silicon
  expect found_for([4.9134, 4.9134, 5.4052, 90.0, 90.0, 120.0], :p) == :hexagonal_p  // quartz
  expect found_for([79.1, 79.1, 37.9, 90.0, 90.0, 90.0], :p) == :tetragonal_p  // lysozyme
  expect found_for([3.7845, 3.7845, 9.5143, 90.0, 90.0, 90.0], :i) == :tetragonal_i  // anatase
  expect found_for([4.9896, 4.9896, 17.061, 90.0, 90.0, 120.0], :r) == :rhombohedral_r  // calcite
  expect found_for([4.9611, 7.9672, 5.7404, 90.0, 90.0, 90.0], :p) == :orthorhombic_p  // aragonite
  expect found_for([2.854, 5.87, 4.955, 90.0, 90.0, 90.0], :c) == :orthorhombic_c  // uranium
  expect found_for([8.367, 10.73, 5.1155, 90.0, 90.0, 90.0], :i) == :orthorhombic_i  // hemimorphite
  expect found_for([10.4646, 12.866, 24.486, 90.0, 90.0, 90.0], :f) == :orthorhombic_f  // sulfur
  expect found_for([10.8633, 8.705, 7.7585, 90.0, 102.945, 90.0], :p) == :monoclinic_p  // sucrose
  expect found_for([9.746, 8.899, 5.251, 90.0, 105.63, 90.0], :c) == :monoclinic_c  // diopside
  expect found_for([7.1262, 7.852, 5.5724, 89.99, 101.11, 106.03], :p) == :triclinic_p  // kyanite
}

test "a shape has to fit within 0.02 Å and 0.2°" {
  expect found_for([4.0, 4.0, 4.019, 90.0, 90.19, 90.0], :p) == :cubic_p
  expect found_for([4.0, 4.0, 4.021, 90.0, 90.0, 90.0], :p) == :tetragonal_p
  expect found_for([5.0, 6.0, 7.0, 90.0, 90.21, 90.0], :p) == :monoclinic_p
}

test "each angle may be 0.2° out, whatever the others are" {
  expect found_for([5.0, 5.0, 5.0, 90.15, 90.15, 90.15], :p) == :cubic_p
  expect found_for([5.0, 5.0, 7.0, 90.11, 90.11, 120.0], :p) == :hexagonal_p
  expect found_for([5.0, 6.0, 7.0, 90.15, 90.15, 90.15], :p) == :orthorhombic_p
  expect found_for([5.0, 6.0, 7.0, 90.15, 100.0, 90.15], :p) == :monoclinic_p
}

test "a difference of exactly the tolerance fits, at any length" {
  a = F64(each(3..=30))
  expect found_for([a, a, a + 0.02, 90.0, 90.0, 90.0], :p) == :cubic_p
  expect found_for([a, a, a, 90.2, 90.0, 90.0], :p) == :cubic_p
}

test "a long cell isn't taken for monoclinic because two long edges are upright" {
  expect found_for([5.0, 7.0, 50.0, 90.0, 91.0, 91.5], :p) == :triclinic_p
}

// A random cell has more symmetry now and then by chance, but never less.
test "each lattice is found from a measured cell in any setting" {
  lattice = each(Lattice.all)
  var rng = random.new(Int(lattice)), exact = 0
  for _ in 0..100 {
    conventional = small_crystal(edit rng, lattice)
    reduced = niggli.reduce(cell_of(on_primitive_axes(conventional, centring_of(lattice))))
    measured = samples.measured(edit rng, samples.values_of(reduced), 0.001, 0.005)
    found = lattice_of(niggli.reduce(cell_of(samples.in_another_setting(edit rng, measured))))
    expect Int(found) <= Int(lattice)
    if found == lattice { exact += 1 }
  }

  expect exact >= 90
}

// Any beta at which neither a nor c could be shorter, and keep the centring.
fn conventional_beta(edit rng: Rng, x: F64, z: F64, lattice: Lattice) -> F64 {
  widest = min(x / (2.0 * z), if lattice == :monoclinic_c { z / x } else { z / (2.0 * x) })
  (-between(edit rng, 0.0, 0.99) * widest).acos().to_degrees()
}

test "no symmetry is missed in a conventional cell whose six numbers are all within the tolerance" {
  lattice = each(Lattice.all)
  var rng = random.new(Int(lattice))
  for _ in 0..100 {
    var conventional = small_crystal(edit rng, lattice)
    for at, edit value in conventional {
      value += (if at < 3 { 0.0099 } else { 0.199 }) * F64(rng.between(-1, 1))
    }

    if lattice is :monoclinic_p | :monoclinic_c {
      conventional[4] = conventional_beta(edit rng, conventional[0], conventional[2], lattice)
    }

    indexed =
      samples.in_another_setting(edit rng, on_primitive_axes(conventional, centring_of(lattice)))
    expect Int(lattice_of(niggli.reduce(cell_of(indexed)))) <= Int(lattice)
  }
}

// Its shortest edge is 2 to 2,000 Å, and the others are too unlike it for another setting to fit.
fn distinct_crystal(edit rng: Rng, lattice: Lattice) -> Numbers {
  x = (2000.0 * 1000.0.pow(rng.float())).round() / 1000.0
  (y, z) = (x * between(edit rng, 1.1, 1.3), x * between(edit rng, 1.5, 1.6))
  if lattice is :monoclinic_p | :monoclinic_c {
    return crystal_of(lattice, [y, z, x, 90.0, between(edit rng, 95.0, 105.0), 90.0])
  }

  crystal_of(lattice, [x, y, z, 90.0, 90.0, 90.0])
}

test "exactly 0.2° or 0.02 Å out fits any type, on centred or primitive axes, at any size" {
  lattice = each(Lattice.all.filter(it => it != :triclinic_p))
  var rng = random.new(Int(lattice))
  for _ in 0..200 {
    var sent = distinct_crystal(edit rng, lattice)
    for at in 0..3 { sent[at] += 0.02 * F64(rng.below(2)) }
    for at in 3..6 { sent[at] += 0.2 * F64(rng.between(-1, 1)) }

    reduced = niggli.reduce(cell_of(sent), lattice.centring)
    expect lattice_of(reduced) == lattice
    edges = conventional_edges(reduced, lattice)
    expect lattice.shape.fits(edges, lattice.centring, shape.with_rounding)

    primitive = on_primitive_axes(sent, centring_of(lattice))
    expect lattice_of(niggli.reduce(cell_of(primitive))) == lattice
  }
}

test "a further 0.01° or 0.001 Å doesn't fit" {
  lattice = each(Lattice.all.filter(it => it != :triclinic_p))
  var rng = random.new(Int(lattice))
  for _ in 0..100 {
    var sent = distinct_crystal(edit rng, lattice)
    sign = F64(2 * rng.below(2) - 1)
    if lattice.shape is :cube | :square_prism and rng.below(2) == 0 {
      sent[1] += 0.021 * sign
    } else {
      sent[3] += 0.21 * sign
    }

    expect lattice_of(niggli.reduce(cell_of(sent), lattice.centring)) != lattice
  }
}

// These lengths are too unlike for any other setting to fit.
test "an angle that's over 0.2° out is never taken for a right angle" {
  var rng = random.new(each(0..10))
  for _ in 0..30 {
    var values = [5.0, 6.0, between(edit rng, 7.0, 50.0), 0.0, 0.0, 0.0], right_angles = 0
    for at in 3..6 {
      is_right = rng.below(2) == 0
      error = if is_right { between(edit rng, 0.0, 0.199) } else { between(edit rng, 0.201, 0.5) }
      values[at] = 90.0 + error * F64(2 * rng.below(2) - 1)
      if is_right { right_angles += 1 }
    }

    expected: Lattice = match right_angles {
      3 => :orthorhombic_p
      2 => :monoclinic_p
      else => :triclinic_p
    }

    expect found_for(values, :p) == expected
  }
}
