// A cell as the dot products of its edges, in whole millionths of a square ångström.
//
// Reduction works on these, since integers have exact ties and so need no epsilon. A metric turns
// back into the shortest decimals that give that same metric. So nothing drifts however often a
// cell goes back and forth, and 5.43102 comes back as 5.43102.

import ./cell { Angle, Angstroms, Cell, Degrees, Length }

const units_per_square_angstrom = 1_000_000
const min_square = 1 * 1 * units_per_square_angstrom
pub const max_square = 5000 * 5000 * units_per_square_angstrom

pub type Square = Int where min_square <= it <= max_square
pub type Product = Int where -2 * max_square <= it <= 2 * max_square

// aa is a·a, and so on. The others have their usual names: xi is 2 b·c, eta 2 a·c and zeta 2 a·b.
pub data Metric { aa: Square, bb: Square, cc: Square, xi: Product, eta: Product, zeta: Product }

pub fn Metric.of_cell(cell: Cell) -> Metric {
  (aa, bb, cc) = (square_of(cell.a), square_of(cell.b), square_of(cell.c))
  Metric {
    aa,
    bb,
    cc,
    xi: product_of(bb, cc, cell.alpha),
    eta: product_of(aa, cc, cell.beta),
    zeta: product_of(aa, bb, cell.gamma),
  }
}

// Panics unless each product fits some angle, as a reduced metric's do.
pub fn Metric.to_cell(self) -> Cell {
  claim Metric.of_cell(result) == self
  claim if @aa <= @bb <= @cc { result.a <= result.b <= result.c }

  Cell {
    a: length_of(@aa),
    b: length_of(@bb),
    c: length_of(@cc),
    alpha: angle_of(@bb, @cc, @xi),
    beta: angle_of(@aa, @cc, @eta),
    gamma: angle_of(@aa, @bb, @zeta),
  }
}

// Twice the dot product of two vectors, which are given as multiples of a, b and c.
pub fn Metric.twice_dot(self, u: [Int; 3], v: [Int; 3]) -> Int {
  2 * (u[0] * v[0] * @aa + u[1] * v[1] * @bb + u[2] * v[2] * @cc)
    + (u[1] * v[2] + u[2] * v[1]) * @xi
    + (u[0] * v[2] + u[2] * v[0]) * @eta
    + (u[0] * v[1] + u[1] * v[0]) * @zeta
}

// Rounds so that halves of the edges have whole dot products. Rounding those afterward would break
// the ties of a symmetric cell, and its Niggli form could jump.
pub fn Metric.divisible_by_four(self) -> Metric {
  claim (result.aa - @aa).abs() <= 2
    and (result.bb - @bb).abs() <= 2
    and (result.cc - @cc).abs() <= 2
  claim (result.xi - @xi).abs() <= 2
    and (result.eta - @eta).abs() <= 2
    and (result.zeta - @zeta).abs() <= 2

  Metric {
    aa: nearest_four(@aa),
    bb: nearest_four(@bb),
    cc: nearest_four(@cc),
    xi: nearest_four(@xi),
    eta: nearest_four(@eta),
    zeta: nearest_four(@zeta),
  }
}

// Division rounds toward 0, so reversing an edge makes no difference.
fn nearest_four(value: Int) -> Int { (value + value.sign()) / 4 * 4 }

// Reverses an edge, if that makes a + b + c shorter.
pub fn Metric.with_shortest_diagonal(self) -> Metric {
  choices = [
    self,
    Metric { ..self, eta: -@eta, zeta: -@zeta },
    Metric { ..self, xi: -@xi, zeta: -@zeta },
    Metric { ..self, xi: -@xi, eta: -@eta },
  ]
  choices.min_by(choice => choice.xi + choice.eta + choice.zeta) else panic("there are four")
}

// A length's units are 10^-12 Å, so their square has 18 more places than a Square.
const extra_places = 1_000_000_000_000_000_000

fn square_of(length: Length) -> Square {
  Int((i128(length.units) * length.units + extra_places / 2) / extra_places)
}

fn length_of(square: Square) -> Length {
  claim square_of(result) == square

  root = (F64(square) / F64(units_per_square_angstrom)).sqrt()
  estimate = Angstroms.from_float(root, :half_even) else panic("a square's root is finite")
  for places in 0..=12 {
    rounded = estimate.round(places, :half_even) else panic("a length is far from overflowing")
    if Length.of(rounded) is some(length) and square_of(length) == square { return length }
  }

  panic("a length has enough places for any square")
}

fn largest_product(first: Square, second: Square) -> F64 { 2.0 * (F64(first) * F64(second)).sqrt() }

fn product_of(first: Square, second: Square, angle: Angle) -> Product {
  product = largest_product(first, second) * cell.cosine(angle)
  product.round().to_int(-2 * max_square, 2 * max_square) else panic("a cosine is from -1 to 1")
}

fn angle_of(first: Square, second: Square, product: Product) -> Angle {
  claim product_of(first, second, result) == product

  degrees = (F64(product) / largest_product(first, second)).acos().to_degrees()
  estimate = Degrees.from_float(degrees, :half_even) else panic("the product fits an angle")
  for places in 0..=13 {
    rounded = estimate.round(places, :half_even) else panic("an angle is far from overflowing")
    if Angle.of(rounded) is some(angle) and product_of(first, second, angle) == product {
      return angle
    }
  }

  panic("an angle has enough places for any product")
}
