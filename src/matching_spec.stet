// What it means for two cells to match, for the claims in matching.stet. None of this is built.
part of matching

spec fn is_within(first: Int, second: Int, most: Int) -> Bool {
  first - most <= second <= first + most
}

// What's left of the difference after the fixed part, and 0.00001 Å for rounding, is at most the
// percent of the shorter length.
spec fn length_agrees(first: LongLength, second: LongLength, most: Tolerance) -> Bool {
  excess = (first.units - second.units).abs() - most.length.units - Angstroms(0.00001).units
  excess * Percent(100).units <= most.percent.units * min(first.units, second.units)
}

spec fn lengths_agree(first: Cell, second: Cell, tolerance: Tolerance) -> Bool {
  length_agrees(first.a, second.a, tolerance)
    and length_agrees(first.b, second.b, tolerance)
    and length_agrees(first.c, second.c, tolerance)
}

spec fn angles_agree(first: Cell, second: Cell, tolerance: Tolerance) -> Bool {
  is_within(first.alpha.units, second.alpha.units, tolerance.angle.units)
    and is_within(first.beta.units, second.beta.units, tolerance.angle.units)
    and is_within(first.gamma.units, second.gamma.units, tolerance.angle.units)
}

spec fn centred_cells_agree(
  first: Conventional,
  second: Conventional,
  tolerance: Tolerance,
) -> Bool {
  first.centring == second.centring
    and first.centring != :p
    and length_agrees(cell.angstroms(first.a), cell.angstroms(second.a), tolerance)
    and length_agrees(cell.angstroms(first.b), cell.angstroms(second.b), tolerance)
    and length_agrees(cell.angstroms(first.c), cell.angstroms(second.c), tolerance)
    and is_within(
      cell.degrees(first.alpha).units,
      cell.degrees(second.alpha).units,
      tolerance.angle.units,
    )
    and is_within(
      cell.degrees(first.beta).units,
      cell.degrees(second.beta).units,
      tolerance.angle.units,
    )
    and is_within(
      cell.degrees(first.gamma).units,
      cell.degrees(second.gamma).units,
      tolerance.angle.units,
    )
}

// Whether three of `cell`'s edges and diagonals make a cell of the same volume, whose lengths and
// angles are each within the tolerance of `target`'s.
spec fn agrees_in_some_setting(cell: Cell, target: Cell, tolerance: Tolerance) -> Bool {
  any i: Indices {
    any j: Indices {
      any k: Indices { agrees_in_setting(cell, i, j, k, target, tolerance) }
    }
  }
}

spec fn agrees_in_setting(
  cell: Cell,
  i: Indices,
  j: Indices,
  k: Indices,
  target: Cell,
  tolerance: Tolerance,
) -> Bool {
  opaque
  edges = Edges.of_cell(cell)
  (a, b, c) = (edges.vector(i), edges.vector(j), edges.vector(k))
  i > [0, 0, 0]  // Reversing all three edges gives the same six numbers.
    and geometry.volume_ratio(i, j, k) == 1
    and has_length(a, target.a, tolerance)
    and has_length(b, target.b, tolerance)
    and has_length(c, target.c, tolerance)
    and meet_at(b, c, target.alpha, tolerance.angle)
    and meet_at(a, c, target.beta, tolerance.angle)
    and meet_at(a, b, target.gamma, tolerance.angle)
}

// These two are in floats, and allow 1e-10 for rounding.
spec fn has_length(edge: Vector, length: Length, most: Tolerance) -> Bool {
  opaque
  shorter = min(edge.length(), F64(length))
  allowed = F64(most.length + 0.00001) + F64(most.percent) / 100.0 * shorter
  not ((edge.length() - F64(length)).abs() > allowed + 1e-10)
}

spec fn meet_at(first: Vector, second: Vector, angle: Angle, most: AngleTolerance) -> Bool {
  opaque
  cell.cosine(min(angle + most, 180)) - 1e-10
    <= first.direction().dot(second.direction())
    <= cell.cosine(max(angle - most, 0)) + 1e-10
}

// ## Lemmas

spec fn is_near_neighbor(
  near: Neighbor,
  edges: Edges,
  length: Length,
  tolerance: Tolerance,
) -> Bool {
  has_length(edges.vector(near.indices), length, tolerance)
    and identical(near.direction, edges.vector(near.indices).direction())
}

proof fn fits_is_meet_at(
  edges: Edges,
  first: Neighbor,
  second: Neighbor,
  angle: Angle,
  tolerance: AngleTolerance,
) {
  require identical(first.direction, edges.vector(first.indices).direction())
  require identical(second.direction, edges.vector(second.indices).direction())
  claim CosineRange.around(angle, tolerance).fits(first, second)
    == meet_at(edges.vector(first.indices), edges.vector(second.indices), angle, tolerance)
}

proof fn angles_decide(
  cell: Cell,
  a: Neighbor,
  b: Neighbor,
  c: Neighbor,
  target: Cell,
  tolerance: Tolerance,
) {
  require a.indices > [0, 0, 0]
  require is_near_neighbor(a, Edges.of_cell(cell), target.a, tolerance)
  require is_near_neighbor(b, Edges.of_cell(cell), target.b, tolerance)
  require is_near_neighbor(c, Edges.of_cell(cell), target.c, tolerance)
  claim agrees_in_setting(cell, a.indices, b.indices, c.indices, target, tolerance)
    == (CosineRange.around(target.gamma, tolerance.angle).fits(a, b)
      and CosineRange.around(target.alpha, tolerance.angle).fits(b, c)
      and CosineRange.around(target.beta, tolerance.angle).fits(a, c)
      and geometry.spans_lattice(a.indices, b.indices, c.indices))

  fits_is_meet_at(Edges.of_cell(cell), a, b, target.gamma, tolerance.angle)
  fits_is_meet_at(Edges.of_cell(cell), b, c, target.alpha, tolerance.angle)
  fits_is_meet_at(Edges.of_cell(cell), a, c, target.beta, tolerance.angle)
}
