// Turns a member's filter and sort into a query on the cells that they may see. One step checks
// what they wrote, and another builds the query that's run.
import error
import filters { Comparison, Filter, Name, Sort, Value }
import time { Date }
import server/db_query { FieldOf, Limits, Query, column }
import server/http { SignedIn }
import ./access
import ./entry { Entry }
import ./lattice { Lattice }

pub fn query_for(caller: SignedIn<Text>, filter: Filter, sort: [Sort]) -> Query {
  check_as_written(caller, filter, sort)
  build_to_run(caller, filter, sort)
}

// What a filter or a sort may name.
fn searchable_fields() -> List<FieldOf<Entry>> {
  [
    column("id", :uuid),
    column("group", :text),
    column("sample", :text),
    column("a", :decimal),
    column("b", :decimal),
    column("c", :decimal),
    column("alpha", :decimal),
    column("beta", :decimal),
    column("gamma", :decimal),
    column("volume", :float),
    column("lattice", :text),
    column("uploaded_at", :time),
    column("embargo_until", :date),
    column("published_at", :time),
    column("is_new", :bool),
  ]
}

// The rows already leave out what the caller may not see, so there's no second copy of that rule.
fn table_for(caller: SignedIn<Text>, take fields: List<FieldOf<Entry>>) -> db_query.Table {
  from fields

  db_query.table(access.visible_cells(caller), fields, rule: filters.everything())
}

// ## Checking what the member wrote

const written_limits = Limits {}

// Fails with 400 for an unknown type or field, a value of the wrong kind, or a filter or sort
// that's over the limits.
fn check_as_written(caller: SignedIn<Text>, filter: Filter, sort: [Sort]) {
  refuse_unknown_types(filter)

  // The library only checks a filter and a sort by building a query. Nothing is sent for this one.
  _ = db_query.build(
    "cells",
    filter,
    sort,
    _ => table_for(caller, searchable_fields()),
    written_limits,
  )
}

// The library takes the lattice for any text, so a misspelled type would just find nothing.
fn refuse_unknown_types(filter: Filter) {
  match filter {
    :all_of(parts) | :any_of(parts) | :none_of(parts) => for part in parts {
      refuse_unknown_types(part)
    }
    :compare(:field(name), :equal, :value(value))
      | :compare(:value(value), :equal, :field(name)) => if name.text == "lattice" {
        refuse_unknown_type(value)
      }
    :one_of(:field(name), values) => if name.text == "lattice" {
      for value in values { refuse_unknown_type(value) }
    }
    else => {}
  }
}

fn refuse_unknown_type(value: Value) {
  if value is :text(text) and Lattice.from_name(text) is none {
    // A message can only have the caller's own text in it as a field's name.
    fail error.with_field(error.bad_request("isn't one of the 14 lattice types"), text)
  }
}

// ## Building the query that's run

// This allows more than a member may write, so it has to come after `check_as_written`.
fn build_to_run(caller: SignedIn<Text>, filter: Filter, sort: [Sort]) -> Query {
  db_query.build(
    "cells",
    with_whole_days(filter),
    sort,
    _ => table_for(caller, shown_fields()),
    limits_with_days,
  )
}

// A page can only show the fields of its query's table.
fn shown_fields() -> List<FieldOf<Entry>> { searchable_fields() + [column("sent", :text)] }

// `with_whole_days` makes two comparisons of a date, which are up to two levels deeper.
const limits_with_days = Limits {
  max_terms: 2 * written_limits.max_terms,
  max_depth: written_limits.max_depth + 2,
}

// The library takes a date for its first midnight. This makes it stand for its whole day, in UTC.
fn with_whole_days(filter: Filter) -> Filter {
  match filter {
    :all_of(parts) => :all_of(parts.map(part => with_whole_days(part)))
    :any_of(parts) => :any_of(parts.map(part => with_whole_days(part)))
    :none_of(parts) => :none_of(parts.map(part => with_whole_days(part)))
    :compare(:field(name), comparison, :value(:date(date))) if is_time(name) =>
      compare_day(name, comparison, date)
    :compare(:value(:date(date)), comparison, :field(name)) if is_time(name) =>
      compare_day(name, mirrored(comparison), date)
    :one_of(:field(name), values) if is_time(name) =>
      :any_of(values.map(value => equal_to(name, value)))
    else => filter
  }
}

fn is_time(field: Name) -> Bool { field.text is "uploaded_at" | "published_at" }

fn equal_to(field: Name, value: Value) -> Filter {
  if value is :date(date) { return compare_day(field, :equal, date) }
  filters.compare(field.text, :equal, value)
}

fn compare_day(field: Name, comparison: Comparison, date: Date) -> Filter {
  // The database keeps microseconds. The next midnight wouldn't do, since 9999-12-31 has none.
  (first, last) = (date.start_of_day(), date.start_of_day() + 24h - 1us)
  match comparison {
    :equal => :all_of([
      filters.compare(field.text, :at_least, :time(first)),
      filters.compare(field.text, :at_most, :time(last)),
    ])
    :at_most | :greater => filters.compare(field.text, comparison, :time(last))
    else => filters.compare(field.text, comparison, :time(first))
  }
}

fn mirrored(comparison: Comparison) -> Comparison {
  match comparison {
    :less => :greater
    :at_most => :at_least
    :greater => :less
    :at_least => :at_most
    else => comparison
  }
}
