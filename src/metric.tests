import random

test "a hexagonal cell's ties are exact" {
  quartz = Cell { a: 4.9134, b: 4.9134, c: 5.4052, alpha: 90, beta: 90, gamma: 120 }
  metric = Metric.of_cell(quartz)
  expect metric
    == Metric { aa: 24_141_500, bb: 24_141_500, cc: 29_216_187, xi: 0, eta: 0, zeta: -24_141_500 }
  expect metric.to_cell() == quartz
}

test "lengths of six places and angles of four come back as they were written" {
  var rng = random.new(1)
  (shortest, longest) = each((1, 2), (2, 50), (50, 5000), (4999, 5000))
  for _ in 0..2000 {
    lengths = List.filled_by(3, _ => {
      Angstroms.units(rng.between(shortest * 1_000_000, longest * 1_000_000) * 1_000_000)
    })

    angles = List.filled_by(3, _ => Degrees.units(rng.between(600_000, 1_200_000) * 1_000_000_000))
    written = Cell {
      a: lengths[0],
      b: lengths[1],
      c: lengths[2],
      alpha: angles[0],
      beta: angles[1],
      gamma: angles[2],
    }

    expect Metric.of_cell(written).to_cell() == written
  }
}

test "there are decimals for every length" (square: Square) {
  expect square_of(length_of(square)) == square
}

// The longer the edges, the more places an angle needs.
test "there are decimals for every angle from 60° to 120°, even between the longest edges" {
  var rng = random.new(2)
  for _ in 0..20_000 {
    (first, second) = (max_square - rng.below(1 << 30), max_square - rng.below(1 << 30))
    product = rng.between(-min(first, second), min(first, second))
    expect product_of(first, second, angle_of(first, second, product)) == product
    expect square_of(length_of(first)) == first
  }
}
