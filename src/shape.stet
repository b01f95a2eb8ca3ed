// What each shape of conventional cell requires of its edges, and how well some edges meet that.

import ./centring { Centring }
import ./geometry { Edges }

// Two of the edges a, b and c.
pub table Pair | first: Int | second: Int {
  bc           | 1          | 2
  ac           | 0          | 2
  ab           | 0          | 1
}

// A shape's rule is which edges are equally long, and which meet at a fixed angle. A leaning box
// also needs `has_shortest_edges`. Don't reorder a row: the errors are added up in this order, and
// the last bit of their sum can decide which setting a stored cell is shown in.
pub table Shape   | equal_lengths: [Pair] | fixed_angles: [(Pair, F64)] {
  cube            | [:ab, :bc, :ac]       | [(:bc, 90.0), (:ac, 90.0), (:ab, 90.0)]
  hexagonal_prism | [:ab]                 | [(:bc, 90.0), (:ac, 90.0), (:ab, 120.0)]
  square_prism    | [:ab]                 | [(:bc, 90.0), (:ac, 90.0), (:ab, 90.0)]
  box             | []                    | [(:bc, 90.0), (:ac, 90.0), (:ab, 90.0)]
  leaning_box     | []                    | [(:bc, 90.0), (:ab, 90.0)]
  any_shape       | []                    | []
}

pub fn Shape.right_angles(self) -> List<Pair> {
  @fixed_angles.filter_map(((pair, degrees)) => if degrees == 90.0 { pair } else { none })
}

// Whether neither a nor c of a leaning box could be shortened by adding the other. Two long edges
// can be nearly parallel, and a tilted b would then be at right angles to both.
fn Shape.has_shortest_edges(self, edges: Edges, centring: Centring) -> Bool {
  if self != :leaning_box { return true }

  Edges { a, c, .. } = edges
  step = if centring == :c { 2.0 } else { 1.0 }  // Only a + 2c keeps the same face centred.
  2.0 * a.dot(c).abs() <= min(a.dot(a), step * c.dot(c)) + slack
}

// ## How well edges fit

// How far lengths may be from equal, in ångströms, and each angle from the shape's, in degrees.
pub data Limits { length: F64, angle: F64 }

const stated = Limits { length: 0.02, angle: 0.2 }

// This keeps the floats' rounding from deciding a tie.
const slack = 1e-7

pub const without_rounding = Limits { length: stated.length + slack, angle: stated.angle + slack }

// Reduction rounds the dot products, which can put a cell that was at the tolerance just past it.
// This allows for that, by less than a conventional cell's last digit would show.
pub const with_rounding = Limits { length: stated.length + 0.00004, angle: stated.angle + 0.0004 }

pub fn Shape.fits(self, edges: Edges, centring: Centring, limits: Limits) -> Bool {
  @has_shortest_edges(edges, centring)
    and @equal_lengths.all(pair => pair.difference_in(edges).abs() <= limits.length)
    and @fixed_angles.all(
      ((pair, degrees)) => (pair.angle_in(edges) - degrees).abs() <= limits.angle
    )
}

// The sum of the squares of the errors, each as a share of its stated limit.
pub fn Shape.misfit(self, edges: Edges, centring: Centring) -> F64 {
  if not @has_shortest_edges(edges, centring) { return F64.infinity() }

  var sum = 0.0
  for (pair, degrees) in @fixed_angles {
    sum += ((pair.angle_in(edges) - degrees) / stated.angle).powi(2)
  }

  for pair in @equal_lengths { sum += (pair.difference_in(edges) / stated.length).powi(2) }

  sum
}

fn Pair.difference_in(self, edges: Edges) -> F64 {
  edges.list()[@first].length() - edges.list()[@second].length()
}

fn Pair.angle_in(self, edges: Edges) -> F64 {
  edges.list()[@first].degrees_to(edges.list()[@second])
}
