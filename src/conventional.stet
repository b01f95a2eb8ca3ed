// A cell as a paper would give it, with the edges and the centring that show its lattice type.

import json { Json }
import ./cell { Angle, Cell, LongLength, angstroms, degrees }
import ./cell_settings { all_settings, fitting_settings }
import ./centring { Centring }
import ./geometry { Edges, rounded }
import ./lattice { Lattice }
import ./shape

// These are floats so that a reply has no trailing zeros. Its lengths may be over the limit on
// those that are sent.
pub data Conventional {
  a: F64,
  b: F64,
  c: F64,
  alpha: F64,
  beta: F64,
  gamma: F64,
  centring: Centring,
  volume: F64,
}

pub Conventional is Json

pub fn Conventional.of_cell(reduced: Cell, lattice: Lattice) -> Conventional {
  claim result.centring == lattice.centring

  edges = conventional_edges(reduced, lattice)
  Edges { a, b, c } = edges
  Conventional {
    a: rounded(a.length(), 4),
    b: rounded(b.length(), 4),
    c: rounded(c.length(), 4),
    alpha: rounded(b.degrees_to(c), 3),
    beta: rounded(a.degrees_to(c), 3),
    gamma: rounded(a.degrees_to(b), 3),
    centring: lattice.centring,
    volume: edges.rounded_volume(),
  }
}

// A match goes by these decimals, so that a difference of exactly the tolerance is within it.
pub fn Conventional.lengths(self) -> [LongLength; 3] {
  [angstroms(@a), angstroms(@b), angstroms(@c)]
}

pub fn Conventional.angles(self) -> [Angle; 3] {
  [degrees(@alpha), degrees(@beta), degrees(@gamma)]
}

// ## Choosing the edges

// Returns the conventional edges that fit `lattice` best, or come nearest if none fit.
pub fn conventional_edges(reduced: Cell, lattice: Lattice) -> Edges {
  edges = Edges.of_cell(reduced)
  if lattice == :triclinic_p { return edges }

  var choices = fitting_settings(edges, lattice, shape.without_rounding)

  // The allowance for rounding comes second, or a cell that was stored before there was one might
  // be shown differently.
  if choices.is_empty() {
    choices = fitting_settings(edges, lattice, shape.with_rounding)
  }

  if choices.is_empty() { choices = all_settings(edges, lattice) }

  best = choices.min_by(choice => lattice.shape.misfit(choice, lattice.centring))
  in_standard_order(best else panic("a cell has settings"), lattice)
}

// These changes keep the shape, and the points that the centring adds.
fn in_standard_order(edges: Edges, lattice: Lattice) -> Edges {
  var axes = edges.list()
  match lattice.shape {
    :cube | :box if lattice.centring != :c => axes.sort_by(axis => axis.length())
    :cube | :box | :square_prism => axes[..2].sort_by(axis => axis.length())
    :leaning_box => {
      if lattice.centring != :c and edges.a.length() > edges.c.length() { axes.swap(0, 2) }
      if edges.a.dot(edges.c) > 0.0 { axes[2] = axes[2].reversed() }
    }
    :hexagonal_prism | :any_shape => {}
  }

  Edges { a: axes[0], b: axes[1], c: axes[2] }
}
