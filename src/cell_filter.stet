// What a member's filter means for cells, where the library alone would answer another question.
import error
import filters { Filter, Operand, Value }
import ./lattice { Lattice }

// The library takes the lattice for any text, so a misspelled type would just find nothing.
pub fn refuse_unknown_types(filter: Filter) {
  match filter {
    :all_of(parts) | :any_of(parts) | :none_of(parts) => for part in parts { refuse_unknown_types(part) }
    :compare(:field(name), :equal, :value(value)) | :compare(:value(value), :equal, :field(name)) =>
      if name.text == "lattice" { refuse_unknown_type(value) }
    :one_of(:field(name), values) => if name.text == "lattice" { for value in values { refuse_unknown_type(value) } }
    else => {}
  }
}

fn refuse_unknown_type(value: Value) {
  if value is :text(text) and Lattice.from_name(text) is none {
    // A message can only have the caller's own text in it as a field's name.
    fail error.with_field(error.bad_request("isn't one of the 14 lattice types"), text)
  }
}
