// Finds which of the 14 lattice types a reduced cell has. This is the symmetry of the measured cell
// alone, and the crystal's structure may have less.
//
// The usual table of 44 Niggli characters misses a measured cell whose form has jumped (see
// matching.stet). So this tries every setting of the cell for the shape of a conventional one.

import ./cell { Cell }
import ./cell_settings { fitting_settings }
import ./geometry { Edges }
import ./lattice { Lattice }
import ./shape

pub fn lattice_of(reduced: Cell) -> Lattice {
  edges = Edges.of_cell(reduced)
  Lattice.all.first_where(
    lattice => not fitting_settings(edges, lattice, shape.with_rounding).is_empty()
  ) else panic("every cell is at least triclinic")
}
