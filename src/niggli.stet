// Niggli reduction, which gives every cell of a lattice the same form. The steps are those of Křivý
// and Gruber (Acta Cryst. A32, 297), on exact integers.

import ./cell { Cell }
import ./centring { Centring }
import ./metric { Metric, Product, Square, max_square }

// The cell is so flat that two of its lattice points are under 1 Å apart.
pub data TooFlat {}

// Returns the reduced cell of the whole lattice, with the points that `centring` adds.
pub fn reduce(cell: Cell, centring: Centring = :p) -> Cell {
  claim if succeeds { result.a <= result.b <= result.c }
  claim if succeeds { is_niggli(Metric.of_cell(result)) }
  claim if succeeds and centring == :p {
    volume_term(Metric.of_cell(result)) == volume_term(Metric.of_cell(cell))
  }

  // A centred cell holds two or four of its reduced cells. R's thirds are rounded, so aren't exact.
  claim if succeeds and centring is :a | :b | :c | :i | :f {
    volume_term(Metric.of_cell(result)) * (if centring == :f { 16 } else { 4 })
      == volume_term(Metric.of_cell(cell).divisible_by_four())
  }

  claim if centring == :p and is_niggli(Metric.of_cell(cell)) {
    succeeds and Metric.of_cell(result) == Metric.of_cell(cell)
  }

  reduce_metric(primitive(Metric.of_cell(cell), centring)).to_cell()
}

// Reducing a reduced cell returns it unchanged, to the last digit.
pub fn is_unchanged_by_reducing_again(cell: Cell, centring: Centring) -> Bool {
  claim succeeds and result

  reduced = reduce(cell, centring) catch _ { return true }
  reduce(reduced) == reduced
}

// The conditions for a Niggli cell, as the International Tables for Crystallography, volume A,
// give them.
spec fn is_niggli(metric: Metric) -> Bool {
  Metric { aa, bb, cc, xi, eta, zeta } = metric
  is_ordered =
    aa <= bb <= cc and (aa != bb or xi.abs() <= eta.abs()) and (bb != cc or eta.abs() <= zeta.abs())
  is_type_one = 0 < xi <= bb
    and 0 < eta <= aa
    and 0 < zeta <= aa
    and (xi != bb or zeta <= 2 * eta)
    and (eta != aa or zeta <= 2 * xi)
    and (zeta != aa or eta <= 2 * xi)
  is_type_two = -bb <= xi <= 0
    and -aa <= eta <= 0
    and -aa <= zeta <= 0
    and -(xi + eta + zeta) <= aa + bb
    and (xi != -bb or zeta == 0)
    and (eta != -aa or zeta == 0)
    and (zeta != -aa or eta == 0)
    and (-(xi + eta + zeta) != aa + bb or 2 * aa <= -2 * eta - zeta)
  is_ordered and (is_type_one or is_type_two)
}

// Four times the square of the volume.
spec fn volume_term(metric: Metric) -> Int {
  Metric { aa, bb, cc, xi, eta, zeta } = metric
  4 * aa * bb * cc + xi * eta * zeta - aa * xi * xi - bb * eta * eta - cc * zeta * zeta
}

// Changes to three edges that reach every lattice point of a centred cell.
fn primitive(sent: Metric, centring: Centring) -> Metric {
  claim if centring == :p { succeeds and result == sent }
  claim if succeeds and centring is :a | :b | :c | :i | :f {
    volume_term(result) * (if centring == :f { 16 } else { 4 })
      == volume_term(sent.divisible_by_four())
  }

  if centring == :p { return sent }

  var metric = if centring.parts == 2 { sent.divisible_by_four() } else { sent }

  // Half of the longest diagonal can be over the limit on a length, but half of the shortest can't.
  if centring == :i { metric = metric.with_shortest_diagonal() }

  // Only thirds are rounded here, in the directions that can't take an edge of 1 Å under that.
  [u, v, w] = centring.to_primitive
  scale = centring.parts * centring.parts
  changed = checked(
    metric.twice_dot(u, u).ceil_div(2 * scale),
    metric.twice_dot(v, v).ceil_div(2 * scale),
    metric.twice_dot(w, w).ceil_div(2 * scale),
    metric.twice_dot(v, w).floor_div(scale),
    metric.twice_dot(u, w).floor_div(scale),
    metric.twice_dot(u, v).floor_div(scale),
  )
  prove if centring.parts == 2 { volume_term(metric) == volume_term(sent.divisible_by_four()) }
  prove if centring.parts == 2 { is_exact_half(metric, centring, changed) }
  proof halves_share_volume(metric, centring, changed)
  changed
}

spec fn is_exact_half(whole: Metric, centring: Centring, half: Metric) -> Bool {
  [u, v, w] = centring.to_primitive
  8 * half.aa == whole.twice_dot(u, u)
    and 8 * half.bb == whole.twice_dot(v, v)
    and 8 * half.cc == whole.twice_dot(w, w)
    and 4 * half.xi == whole.twice_dot(v, w)
    and 4 * half.eta == whole.twice_dot(u, w)
    and 4 * half.zeta == whole.twice_dot(u, v)
}

proof fn halves_share_volume(whole: Metric, centring: Centring, half: Metric) {
  claim if centring.parts == 2 and is_exact_half(whole, centring, half) {
    volume_term(half) * (if centring == :f { 16 } else { 4 }) == volume_term(whole)
  }
}

fn reduce_metric(start: Metric) -> Metric {
  claim terminates
  claim if succeeds {
    is_niggli(result) and volume_term(result) == volume_term(start)
  }

  claim if is_niggli(start) { succeeds and result == start }

  var now = start
  loop {
    // A step shortens an edge, sorts the edges, or breaks a tie toward a larger product.
    decreases (
      now.aa + now.bb + now.cc,
      now.aa + now.bb,
      now.aa,
      2 * max_square - now.zeta.abs(),
      2 * max_square - now.eta.abs(),
      2 * max_square - now.xi.abs(),
      if with_standard_signs(now) == now { 0 } else { 1 },
    )

    now = step(now) else return now
  }
}

// Changes to other edges of the same lattice, which are nearer to reduced. Returns none if these
// are reduced already.
fn step(metric: Metric) -> Metric? {
  claim is_niggli(metric) == (succeeds and result is none)
  claim if succeeds and result is some(next) { volume_term(next) == volume_term(metric) }

  Metric { aa, bb, cc, xi, eta, zeta } = metric
  if aa > bb or (aa == bb and xi.abs() > eta.abs()) {
    return Metric { aa: bb, bb: aa, cc, xi: eta, eta: xi, zeta }
  }

  if bb > cc or (bb == cc and eta.abs() > zeta.abs()) {
    return Metric { aa, bb: cc, cc: bb, xi, eta: zeta, zeta: eta }
  }

  signed = with_standard_signs(metric)
  if signed != metric { return signed }

  // b becomes b ± a. The paper has this after the next two. But while a and b nearly coincide,
  // those take one from c and add the other, for up to billions of steps.
  if zeta.abs() > aa or (zeta == aa and 2 * xi < eta) or (zeta == -aa and eta < 0) {
    sign = zeta.sign()
    return checked(aa, aa + bb - sign * zeta, cc, xi - sign * eta, eta, zeta - 2 * sign * aa)
  }

  // c becomes c ± b.
  if xi.abs() > bb or (xi == bb and 2 * eta < zeta) or (xi == -bb and zeta < 0) {
    sign = xi.sign()
    return checked(aa, bb, bb + cc - sign * xi, xi - 2 * sign * bb, eta - sign * zeta, zeta)
  }

  // c becomes c ± a.
  if eta.abs() > aa or (eta == aa and 2 * xi < zeta) or (eta == -aa and zeta < 0) {
    sign = eta.sign()
    return checked(aa, bb, aa + cc - sign * eta, xi - sign * zeta, eta - 2 * sign * aa, zeta)
  }

  // c becomes a + b + c.
  growth = aa + bb + xi + eta + zeta
  if growth < 0 or (growth == 0 and 2 * (aa + eta) + zeta > 0) {
    return checked(aa, bb, cc + growth, 2 * bb + xi + zeta, 2 * aa + eta + zeta, zeta)
  }

  none
}

// Reverses edges so that all three angles are acute if they can be, and otherwise so that none is.
// Reversing an edge changes the signs of two products.
fn with_standard_signs(metric: Metric) -> Metric {
  Metric { xi, eta, zeta, .. } = metric
  can_be_acute = xi != 0 and eta != 0 and zeta != 0 and (xi > 0) == ((eta > 0) == (zeta > 0))
  if can_be_acute {
    return Metric { ..metric, xi: xi.abs(), eta: eta.abs(), zeta: zeta.abs() }
  }

  Metric { ..metric, xi: -xi.abs(), eta: -eta.abs(), zeta: -zeta.abs() }
}

// No step lengthens an edge. So a square is out of range only if an edge is too short, and a
// product only if no angle could give it.
fn checked(aa: Int, bb: Int, cc: Int, xi: Int, eta: Int, zeta: Int) -> Metric {
  Metric {
    aa: Square.of(aa) else fail TooFlat {},
    bb: Square.of(bb) else fail TooFlat {},
    cc: Square.of(cc) else fail TooFlat {},
    xi: Product.of(xi) else fail TooFlat {},
    eta: Product.of(eta) else fail TooFlat {},
    zeta: Product.of(zeta) else fail TooFlat {},
  }
}
