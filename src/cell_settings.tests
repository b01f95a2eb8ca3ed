import random
import ./niggli
import ./samples { cell_of, centring_of, on_primitive_axes, small_crystal }

fn fits(edges: Edges, lattice: Lattice) -> Bool {
  lattice.shape.fits(edges, lattice.centring, shape.with_rounding)
}

test "the settings that are left out would make no difference" {
  var rng = random.new(each(0..4))
  for lattice in Lattice.all {
    for _ in 0..5 {
      ideal = small_crystal(edit rng, lattice)
      measured = samples.measured(edit rng, ideal, 0.015, 0.25)
      reduced =
        Edges.of_cell(niggli.reduce(cell_of(on_primitive_axes(measured, centring_of(lattice)))))
      for tried in Lattice.all {
        fitting = all_settings(reduced, tried).filter(edges => fits(edges, tried))
        expect fitting_settings(reduced, tried, shape.with_rounding) == fitting
        expect primitives.any(primitive => fits(in_setting(reduced, primitive, tried), tried))
          == not fitting.is_empty()
      }
    }
  }
}
