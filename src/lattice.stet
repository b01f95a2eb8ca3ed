// The 14 Bravais lattices. Each is a shape of conventional cell, and a centring.

import json { Json }
import sql { Row }
import ./centring { Centring }
import ./shape { Shape }

// The most symmetric come first, since a cell also fits the shapes that have less symmetry.
pub table Lattice | shape: Shape     | centring: Centring {
  cubic_p         | :cube            | :p
  cubic_i         | :cube            | :i
  cubic_f         | :cube            | :f
  hexagonal_p     | :hexagonal_prism | :p
  tetragonal_p    | :square_prism    | :p
  tetragonal_i    | :square_prism    | :i
  rhombohedral_r  | :hexagonal_prism | :r
  orthorhombic_p  | :box             | :p
  orthorhombic_c  | :box             | :c
  orthorhombic_i  | :box             | :i
  orthorhombic_f  | :box             | :f
  monoclinic_p    | :leaning_box     | :p
  monoclinic_c    | :leaning_box     | :c
  triclinic_p     | :any_shape       | :p
}

pub Lattice is Json
pub Lattice is Row
