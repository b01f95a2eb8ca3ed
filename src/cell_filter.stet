// What a member's filter means for cells, where the library alone would answer another question.
import error
import filters { Comparison, Filter, Name, Value }
import time { Date }
import ./lattice { Lattice }

// The library takes the lattice for any text, so a misspelled type would just find nothing.
pub fn refuse_unknown_types(filter: Filter) {
  match filter {
    :all_of(parts) | :any_of(parts) | :none_of(parts) => for part in parts {
      refuse_unknown_types(part)
    }
    :compare(:field(name), :equal, :value(value))
      | :compare(:value(value), :equal, :field(name)) => if name.text == "lattice" {
        refuse_unknown_type(value)
      }
    :one_of(:field(name), values) => if name.text == "lattice" {
      for value in values { refuse_unknown_type(value) }
    }
    else => {}
  }
}

fn refuse_unknown_type(value: Value) {
  if value is :text(text) and Lattice.from_name(text) is none {
    // A message can only have the caller's own text in it as a field's name.
    fail error.with_field(error.bad_request("isn't one of the 14 lattice types"), text)
  }
}

// The library takes a date for its first midnight. This makes it stand for its whole day, in UTC.
pub fn with_whole_days(filter: Filter) -> Filter {
  match filter {
    :all_of(parts) => :all_of(parts.map(part => with_whole_days(part)))
    :any_of(parts) => :any_of(parts.map(part => with_whole_days(part)))
    :none_of(parts) => :none_of(parts.map(part => with_whole_days(part)))
    :compare(:field(name), comparison, :value(:date(date))) if is_time(name) =>
      compare_day(name, comparison, date)
    :compare(:value(:date(date)), comparison, :field(name)) if is_time(name) =>
      compare_day(name, mirrored(comparison), date)
    :one_of(:field(name), values) if is_time(name) =>
      :any_of(values.map(value => equal_to(name, value)))
    else => filter
  }
}

fn is_time(field: Name) -> Bool { field.text is "uploaded_at" | "published_at" }

fn equal_to(field: Name, value: Value) -> Filter {
  if value is :date(date) { return compare_day(field, :equal, date) }
  filters.compare(field.text, :equal, value)
}

fn compare_day(field: Name, comparison: Comparison, date: Date) -> Filter {
  // The database keeps microseconds. The next midnight wouldn't do, since 9999-12-31 has none.
  (first, last) = (date.start_of_day(), date.start_of_day() + 24h - 1us)
  match comparison {
    :equal => :all_of([
      filters.compare(field.text, :at_least, :time(first)),
      filters.compare(field.text, :at_most, :time(last)),
    ])
    :at_most | :greater => filters.compare(field.text, comparison, :time(last))
    else => filters.compare(field.text, comparison, :time(first))
  }
}

fn mirrored(comparison: Comparison) -> Comparison {
  match comparison {
    :less => :greater
    :at_most => :at_least
    :greater => :less
    :at_least => :at_most
    else => comparison
  }
}
