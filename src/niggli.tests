import random { Rng }
import ./cell { cosine }
import ./samples { Matrix, between, cell_of, values_of }

fn in_square_angstroms(values: [Int; 6]) -> Metric {
  var scaled = values
  for edit value in scaled { value *= 1_000_000 }
  [aa, bb, cc, xi, eta, zeta] = scaled
  Metric { aa, bb, cc, xi, eta, zeta }
}

test "the example in Křivý and Gruber's paper" {
  expect reduce_metric(in_square_angstroms([9, 27, 4, -5, -4, -22]))
    == in_square_angstroms([4, 9, 9, 9, 3, 4])
}

test "a reduced cell comes back as it was written" {
  written = each(
    Cell { a: 3.8403, b: 3.8403, c: 3.8403, alpha: 60, beta: 60, gamma: 60 },
    Cell { a: 4.9134, b: 4.9134, c: 5.4052, alpha: 90, beta: 90, gamma: 120 },
    Cell { a: 7.7585, b: 8.705, c: 10.8633, alpha: 90, beta: 102.945, gamma: 90 },
    Cell { a: 1, b: 1, c: 5000, alpha: 90, beta: 90, gamma: 90 },
  )
  expect reduce(written) == written
}

test "edges are sorted, and a hexagonal cell gets its 120°" {
  expect reduce(Cell { a: 5.4052, b: 4.9134, c: 4.9134, alpha: 60, beta: 90, gamma: 90 })
    == Cell { a: 4.9134, b: 4.9134, c: 5.4052, alpha: 90, beta: 90, gamma: 120 }
}

test "a cell that's nearly flat is refused" {
  flat = each(
    Cell { a: 5, b: 5, c: 5, alpha: 119.99, beta: 120, gamma: 120 },
    Cell { a: 5, b: 6, c: 7, alpha: 30, beta: 40, gamma: 69.999 },
    Cell { a: 1, b: 1, c: 5000, alpha: 90, beta: 90, gamma: 179 },
    Cell { a: 5000, b: 5000, c: 5000, alpha: 90, beta: 90, gamma: 0.001 },
  )
  expect reduce(flat) fails TooFlat {}
}

test "two edges that nearly coincide are refused at once, wherever the third one points" {
  flat = Cell { a: 5, b: 5, c: 5000, alpha: 89.97135, beta: 89.97136, gamma: 0.001 }
  expect reduce(flat) fails TooFlat {}
}

test "a long edge that leans far over is stood upright" {
  leaning = Cell { a: 1, b: 1, c: 5000, alpha: 90, beta: 36.869897645844, gamma: 90 }
  expect reduce(leaning) == Cell { a: 1, b: 1, c: 3000, alpha: 90, beta: 90, gamma: 90 }
}

test "any cell is either refused, or reduces to one that's far from flat" (
  cell: Cell,
  centring: Centring,
) {
  reduced = reduce(cell, centring) catch _ { return }
  (x, y, z) = (cosine(reduced.alpha), cosine(reduced.beta), cosine(reduced.gamma))
  expect 1.0 - x * x - y * y - z * z + 2.0 * x * y * z > 0.49  // It's 0.5 for the closest packing.
  expect reduce(reduced) == reduced
}

type Edges = [[Int; 3]; 3]

fn metric_of_edges(edges: Edges) -> Metric {
  [a, b, c] = edges
  in_square_angstroms([
    dot(a, a),
    dot(b, b),
    dot(c, c),
    2 * dot(b, c),
    2 * dot(a, c),
    2 * dot(a, b),
  ])
}

fn dot(u: [Int; 3], v: [Int; 3]) -> Int { u[0] * v[0] + u[1] * v[1] + u[2] * v[2] }

// Edges with small whole coordinates have many ties, which is where reduction goes wrong.
test "every cell of a lattice reduces to the same form, and only flat ones are refused" {
  var rng = random.new(each(0..20))
  for _ in 0..500 {
    var edges: Edges = [[0; 3]; 3]
    for edit edge in edges {
      for edit x in edge { x = rng.between(-3, 3) }
    }

    if edges.has([0, 0, 0]) { continue }

    [a, b, c] = edges
    normal = [b[1] * c[2] - b[2] * c[1], b[2] * c[0] - b[0] * c[2], b[0] * c[1] - b[1] * c[0]]
    if dot(a, normal) == 0 {
      expect reduce_metric(metric_of_edges(edges)) fails TooFlat {}
      continue
    }

    reduced = reduce_metric(metric_of_edges(edges))
    for _ in 0..8 {
      (changed, sign) = (rng.below(3), 2 * rng.below(2) - 1)
      added = edges[(changed + 1 + rng.below(2)) % 3]
      for axis in 0..3 { edges[changed][axis] += sign * added[axis] }
      expect reduce_metric(metric_of_edges(edges)) == reduced
    }
  }
}

// Each power of ten is as likely as the others.
fn any_size(edit rng: Rng, low: F64, high: F64) -> F64 {
  between(edit rng, low.ln(), high.ln()).exp()
}

// Each edge is a whole or half multiple of the earlier ones, plus an offset of any size. So these
// are flat or leaning in every way, and often where a step is only just needed.
fn any_skewed_cell(edit rng: Rng) -> Cell? {
  var edges: Matrix = [[0.0; 3]; 3]
  for at in 0..3 {
    for earlier in 0..at {
      times = F64(rng.between(-3, 3)) / 2.0
        * (if rng.below(4) == 0 { any_size(edit rng, 1.0, 3000.0) } else { 1.0 })
      for axis in 0..3 { edges[at][axis] += times * edges[earlier][axis] }
    }

    for axis in 0..3 {
      if axis == at or rng.below(2) == 0 {
        edges[at][axis] += F64(2 * rng.below(2) - 1) * any_size(edit rng, 0.00001, 5000.0)
      }
    }
  }

  edges.swap(rng.below(3), rng.below(3))
  values = samples.transformed([1.0, 1.0, 1.0, 90.0, 90.0, 90.0], edges)
  if not values[..3].all(length => 1.0 <= length <= 5000.0) { return none }
  if not values[3..].all(angle => 0.0 < angle < 180.0) { return none }

  [alpha, beta, gamma] =
    values[3..].map(angle => cell.degrees(angle)) else panic("there are three angles")
  if cell.encloses_volume(alpha, beta, gamma) { cell_of(values) } else { none }
}

// An edge of 5,000 Å may have one of 1 Å taken from it 5,000 times, and the signs set after each.
// The other edges can add a few times as many.
const most_steps = 50_000

test "no cell takes many more steps than the longest edge has ångströms" {
  var rng = random.new(each(0..10)), refused = 0, reduced = 0
  for _ in 0..10_000 {
    var now = Metric.of_cell(any_skewed_cell(edit rng) else continue)
    for steps in 0..=most_steps {
      expect steps < most_steps
      next = step(now) catch _ {
        refused += 1
        break
      }

      now = next else {
        reduced += 1
        break
      }
    }
  }

  expect refused >= 100 and reduced >= 100
}

// ## Centred cells

test "a centred cell of any shape reduces to a cell of the same lattice" {
  centring = each(Centring.all)
  var rng = random.new(Int(centring))
  for _ in 0..200 {
    var sent = [0.0; 6]
    for at, edit value in sent {
      value = if at < 3 { between(edit rng, 6.0, 20.0) } else { between(edit rng, 60.0, 115.0) }
    }

    reduced = reduce(cell_of(sent), centring)
    expect samples.is_same_lattice(reduced, sent, centring, 0.0001)

    share = samples.volume_of(sent) / samples.volume_of(values_of(reduced))
    expect (share - F64(samples.points_of(centring).size)).abs() < 0.00001
  }
}

// Their squares leave every remainder, so some can't be halved exactly.
test "a centred cube of any size keeps its ties" {
  for thousandths in 2000..2100 {
    a = F64(thousandths) / 1000.0 + 0.0003
    cube = cell_of([a, a, a, 90.0, 90.0, 90.0])
    faces = reduce(cube, :f)
    expect faces == Cell { a: faces.a, b: faces.a, c: faces.a, alpha: 60, beta: 60, gamma: 60 }

    body = reduce(cube, :i)
    expect body.a == body.c and body.alpha == body.beta == body.gamma
    expect (body.alpha - 109.4712).abs() < 0.0001
  }
}

test "a rhombohedral cell keeps its a as it was written, and its ties" {
  reduced = reduce(Cell { a: 4.9896, b: 4.9896, c: 17.061, alpha: 90, beta: 90, gamma: 120 }, :r)
  expect reduced.a == 4.9896 and reduced.b == 4.9896
  expect reduced.alpha == reduced.beta and reduced.gamma == 60
}

test "it makes no difference which face is the centred one" {
  var rng = random.new(1)
  for _ in 0..200 {
    (x, y, z) = (any_size(edit rng, 3.0, 90.0), any_size(edit rng, 3.0, 90.0), 7.0)
    beta = between(edit rng, 90.0, 125.0)
    reduced = reduce(cell_of([x, y, z, 90.0, beta, 90.0]), :c)
    expect reduce(cell_of([z, x, y, 90.0, 90.0, beta]), :a) == reduced
    expect reduce(cell_of([y, z, x, 180.0 - beta, 90.0, 90.0]), :b) == reduced
  }
}

test "the points that a centring adds have to be 1 Å apart too" {
  expect reduce(cell_of([1.4, 1.4, 1.4, 90.0, 90.0, 90.0]), :f) fails TooFlat {}
  expect reduce(cell_of([1.42, 1.42, 1.42, 90.0, 90.0, 90.0]), :f).a > 1
  expect reduce(cell_of([1.2, 1.599, 5.0, 90.0, 90.0, 90.0]), :c) fails TooFlat {}
  expect reduce(cell_of([1.2, 1.6, 5.0, 90.0, 90.0, 90.0]), :c).a == 1
}

test "rounding doesn't refuse a centred cell for an edge of exactly 1 Å" {
  (centring, short) = (each(Centring.all), each(0..3))
  var rng = random.new(short)
  for _ in 0..200 {
    var sent = samples.measured(edit rng, [9.0, 9.0, 9.0, 90.0, 90.0, 120.0], 3.0, 1.0)
    sent[short] = 1.0
    expect reduce(cell_of(sent), centring).a < 1.00001
  }
}

test "the longest edges take any centring, even if a diagonal is far over the limit" {
  centring = each(Centring.all)
  angles = [50.0, 60.0, 90.0, 115.0, 130.0]
  for alpha in angles {
    for beta in angles {
      for gamma in angles {
        sent = [5000.0, 5000.0, 5000.0, alpha, beta, gamma]
        is_hexagonal = alpha == 90.0 and beta == 90.0 and gamma == 115.0
        if not samples.volume_of(sent) > 1e10 or (centring == :r and not is_hexagonal) { continue }
        expect samples.is_same_lattice(reduce(cell_of(sent), centring), sent, centring, 0.0001)
      }
    }
  }
}
