// A cell as a paper would give it, with the edges and the centring that show its lattice type.

import json { Json }
import ./cell { Angle, Angstroms, Cell, Degrees, LongLength }
import ./cell_settings { all_settings, fitting_settings }
import ./centring { Centring }
import ./geometry { Edges }
import ./lattice { Lattice }
import ./shape

// Its lengths may be over the limit on those that are sent.
pub data Conventional {
  a: F64,
  b: F64,
  c: F64,
  alpha: F64,
  beta: F64,
  gamma: F64,
  centring: Centring,
  volume: F64,
}

pub Conventional is Json

pub fn Conventional.of_cell(reduced: Cell, kind: Lattice) -> Conventional {
  edges = conventional_edges(reduced, kind)
  Edges { a, b, c } = edges
  Conventional {
    a: rounded(a.length(), 4),
    b: rounded(b.length(), 4),
    c: rounded(c.length(), 4),
    alpha: rounded(b.degrees_to(c), 3),
    beta: rounded(a.degrees_to(c), 3),
    gamma: rounded(a.degrees_to(b), 3),
    centring: kind.centring,
    volume: rounded(edges.volume(), 3),
  }
}

// The same digits as decimals, so that a difference of exactly the tolerance is within it.
pub data Digits {
  a: LongLength,
  b: LongLength,
  c: LongLength,
  alpha: Angle,
  beta: Angle,
  gamma: Angle,
  centring: Centring,
}

pub fn Digits.of_cell(reduced: Cell, kind: Lattice) -> Digits {
  claim result.centring == kind.centring

  shown = Conventional.of_cell(reduced, kind)
  Digits {
    a: length_of(shown.a),
    b: length_of(shown.b),
    c: length_of(shown.c),
    alpha: angle_of(shown.alpha),
    beta: angle_of(shown.beta),
    gamma: angle_of(shown.gamma),
    centring: shown.centring,
  }
}

fn length_of(shown: F64) -> LongLength {
  Angstroms.from_float(shown, :half_even) else panic("an edge's length is finite")
}

fn angle_of(shown: F64) -> Angle {
  Degrees.from_float(shown, :half_even) else panic("two edges of a cell meet at an angle")
}

fn rounded(value: F64, places: Int) -> F64 {
  scale = F64(10.pow(places))
  (value * scale).round() / scale
}

// ## Choosing the edges

// Returns the conventional edges that fit `lattice` best, or come nearest if none fit.
pub fn conventional_edges(reduced: Cell, lattice: Lattice) -> Edges {
  edges = Edges.of_cell(reduced)
  if lattice == :triclinic_p { return edges }

  var choices = fitting_settings(edges, lattice, shape.without_rounding)

  // These come second, or a cell that was stored before they counted might be shown differently.
  if choices.is_empty() {
    choices = fitting_settings(edges, lattice, shape.with_rounding)
  }

  if choices.is_empty() { choices = all_settings(edges, lattice) }

  best = choices.min_by(choice => lattice.shape.misfit(choice, lattice.centring))
  in_standard_order(best else panic("a cell has settings"), lattice)
}

// These changes keep the shape, and the points that the centring adds.
fn in_standard_order(edges: Edges, lattice: Lattice) -> Edges {
  var axes = edges.list()
  match lattice.shape {
    :cube | :box if lattice.centring != :c => axes.sort_by(axis => axis.length())
    :cube | :box | :square_prism => axes[..2].sort_by(axis => axis.length())
    :leaning_box => {
      if lattice.centring != :c and edges.a.length() > edges.c.length() { axes.swap(0, 2) }
      if edges.a.dot(edges.c) > 0.0 { axes[2] = axes[2].reversed() }
    }
    :hexagonal_prism | :any_shape => {}
  }

  Edges { a: axes[0], b: axes[1], c: axes[2] }
}
