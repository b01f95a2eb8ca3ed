// Plays a drawn history of the lab on the server, and on a plain list of cells. After each step,
// all that anyone is shown has to be what the list says. The list knows the rules of NOTES.md, and
// shares only `reduce` and `reduced_cells_match` with the server. It takes conventional cells from
// the replies.
import json
import random { Rng }
import sim
import server/scenarios { TestClient, day, kill, move_clock, start, wait }
import ./cell { Angstroms, Cell, Degrees }
import ./centring { Centring }
import ./lab {
  add_key, add_person, filtered, is_new, log_in, matches_path, numbers_in, password_of, samples_at,
  script_with, upload,
}
import ./main { with_server }
import ./matching { Percent, Tolerance, reduced_cells_match }
import ./niggli
import ./samples { Matrix, Numbers, cell_of }

with main

type Group = oxides | proteins | metals

data Member { id: Text, client: TestClient, script: TestClient, groups: Set<Group> }

// Days are those of March 2027. The clock starts on the first.
data Stored {
  id: Text,
  sample: Text,
  group: Group,
  sent: (Numbers, Centring),
  conventional: Text,
  cell: Cell,
  embargo_day: Int,
  was_new: Bool,
  is_published: Bool = false,
}

data Model {
  admin: TestClient,
  members: List<Member> = [],
  cells: List<Stored> = [],
  today: Int = 1,
}

fn Model.new() -> Model {
  var model = Model { admin: log_in("admin") }
  starts: List<(Text, List<Group>)> = [
    ("ann", [:oxides]),
    ("bo", [:proteins]),
    ("cy", [:proteins, :metals]),
  ]
  for (name, groups) in starts {
    person = add_person(model.admin, name, groups.map(group => group.name))
    script = script_with(add_key(person.client, password_of(name)))
    model.members.push(Member {
      id: person.id,
      client: person.client,
      script,
      groups: Set.of(groups),
    })
  }

  model
}

fn Model.seen_by(self, groups: Set<Group>) -> List<Stored> {
  @cells.filter(stored => stored.is_published or groups.has(stored.group))
}

// ## Matching

data Shown is json.Json {
  a: Angstroms,
  b: Angstroms,
  c: Angstroms,
  alpha: Degrees,
  beta: Degrees,
  gamma: Degrees,
  centring: Text,
}

fn lengths_are_near(pairs: [(Angstroms, Angstroms)], most: Tolerance) -> Bool {
  pairs.all(((x, y)) => {
    excess = i128(((x - y).abs() - most.length - 0.00001).units)
    excess * Percent(100).units <= i128(min(x, y).units) * most.percent.units
  })
}

fn Stored.matches(self, reduced: Cell, conventional: Str, most: Tolerance) -> Bool {
  (x, y) = (json.decode<Shown>(@conventional), json.decode<Shown>(conventional))
  reduced_cells_match(reduced, @cell, most)
    or (x.centring == y.centring
      and x.centring != "P"
      and lengths_are_near([(x.a, y.a), (x.b, y.b), (x.c, y.c)], most)
      and [x.alpha - y.alpha, x.beta - y.beta, x.gamma - y.gamma].all(by => by.abs() <= most.angle)
      and lengths_are_near(
        [(@cell.a, reduced.a), (@cell.b, reduced.b), (@cell.c, reduced.c)],
        most,
      ))
}

// ## Drawing cells

// Two have the same lengths, and the last is where the Niggli form jumps.
const crystals: [Numbers] = [
  [5.0, 6.0, 7.0, 90.0, 90.0, 90.0],
  [5.0, 6.0, 7.0, 90.0, 103.0, 90.0],
  [5.0, 5.0, 7.0, 90.0, 90.0, 120.0],
]

// Some are measurements in any setting. The rest have round lengths, which make ties.
fn any_measurement(edit rng: Rng) -> Numbers {
  var crystal = crystals[rng.below(crystals.size)]
  if rng.below(2) == 0 {
    return samples.in_another_setting(edit rng, samples.measured(edit rng, crystal, 0.08, 0.4))
  }

  for at in 0..3 { crystal[at] += 0.05 * F64(rng.below(4)) }
  crystal
}

// A difference in these lengths moves the reduced angles. Some are tetragonal, and some aren't
// quite.
fn any_centred_protein(edit rng: Rng) -> Numbers {
  a = [80.0, 80.6, 80.9][rng.below(3)]
  [a, a + 0.1 * F64(rng.below(2)), [100.0, 99.5][rng.below(2)], 90.0, 90.0, 90.0]
}

// Some are the same crystals, given as a larger cell with a centring.
fn any_cell(edit rng: Rng) -> (Numbers, Centring) {
  if rng.below(3) == 0 { return (any_centred_protein(edit rng), :i) }

  numbers = any_measurement(edit rng)
  (edges, centring): (Matrix, Centring) = match rng.below(10) {
    0 => ([[1.0, 0.0, 0.0], [0.0, 1.0, 0.0], [0.0, -1.0, 2.0]], :a)
    1 => ([[1.0, 0.0, 0.0], [0.0, 1.0, 0.0], [-1.0, 0.0, 2.0]], :b)
    2 => ([[1.0, 1.0, 0.0], [-1.0, 1.0, 0.0], [0.0, 0.0, 1.0]], :c)
    3 => ([[0.0, 1.0, 1.0], [1.0, 0.0, 1.0], [1.0, 1.0, 0.0]], :i)
    4 => ([[-1.0, 1.0, 1.0], [1.0, -1.0, 1.0], [1.0, 1.0, -1.0]], :f)
    else => return (numbers, :p)
  }

  (samples.transformed(numbers, edges), centring)
}

fn letter_of(centring: Centring) -> Text { centring.name.upper_ascii() }

const usual = Tolerance { length: 0.05, percent: 1, angle: 0.5 }

// What a search sends, and what that means.
const tolerances: [(Str, Tolerance)] = [
  ("", usual),
  ("&angle_tolerance=180", Tolerance { ..usual, angle: 180 }),
  ("&length_percent=0", Tolerance { ..usual, percent: 0 }),
  ("&length_percent=0.75", Tolerance { ..usual, percent: 0.75 }),
  ("&length_tolerance=0&length_percent=2", Tolerance { length: 0, percent: 2, angle: 0.5 }),
  ("&length_tolerance=0.05", Tolerance { length: 0.05, angle: 0.5 }),
  ("&length_tolerance=0&angle_tolerance=0", Tolerance { length: 0, angle: 0 }),
  ("&length_tolerance=0.05&angle_tolerance=180", Tolerance { length: 0.05, angle: 180 }),
  ("&length_tolerance=2&angle_tolerance=0.3", Tolerance { length: 2, angle: 0.3 }),
  ("&length_tolerance=5000&angle_tolerance=180", Tolerance { length: 5000, angle: 180 }),
]

// ## Steps

fn Model.upload_one(edit self, edit rng: Rng) {
  member = @members[rng.below(@members.size)]
  sender = if rng.below(2) == 0 { member.client } else { member.script }
  own = member.groups.keys()
  group = if own.is_empty() or rng.below(4) == 0 {
    Group.all[rng.below(3)]
  } else {
    own[rng.below(own.size)]
  }

  (numbers, centring) = any_cell(edit rng)
  embargo_day = max(@today + rng.between(-1, 3), 1)
  sample = @cells.size.zero_pad(2)
  embargo_until = "2027-03-{embargo_day.zero_pad(2)}"
  reply = upload(sender, group.name, sample, numbers, embargo_until, letter_of(centring))
  if not member.groups.has(group) {
    expect reply.status() == 403
    return
  }

  reduced = niggli.reduce(cell_of(numbers), centring)
  conventional = reply.json_at("cell.conventional")
  has_match = @seen_by(Set.of([group])).any(stored => stored.matches(reduced, conventional, usual))
  expect is_new(reply) == not has_match
  @cells.push(Stored {
    id: reply.text_at("cell.id"),
    sample,
    group,
    sent: (numbers, centring),
    conventional,
    cell: reduced,
    embargo_day,
    was_new: not has_match,
  })
}

fn Model.join_or_leave(edit self, edit rng: Rng) {
  group = Group.all[rng.below(3)]
  edit member = @members[rng.below(@members.size)]
  path = "/groups/{group.name}/members/{member.id}"
  if member.groups.has(group) {
    expect @admin.delete(path).status() == 204
    member.groups.retain(other => other != group)
  } else {
    expect @admin.put(path, "").status() == 204
    member.groups.add(group)
  }
}

fn Model.pass_a_day(edit self) {
  move_clock(day)
  wait(20s)
  @today += 1
  for edit stored in @cells {
    if stored.embargo_day < @today { stored.is_published = true }
  }
}

// ## What each person is shown

fn names_of(cells: [Stored]) -> Text { cells.map(stored => stored.sample).join(" ") }

// In the order in which they sort.
const answers: [Str] = ["false", "true", "null"]

fn Stored.answer_for(self, groups: Set<Group>) -> Text {
  if groups.has(@group) { "{@was_new}" } else { "null" }
}

fn distance(first: Cell, second: Cell) -> Angstroms {
  (first.a - second.a).abs() + (first.b - second.b).abs() + (first.c - second.c).abs()
}

fn Model.expect_view(self, edit rng: Rng, client: TestClient, groups: Set<Group>) {
  seen = @seen_by(groups)
  expect samples_at(client, "/cells?sort=sample&limit={rng.between(4, 20)}") == names_of(seen)
  expect client.get(filtered("/cells/count", "published_at = null")).int_at("count")
    == seen.count(stored => not stored.is_published)

  by_answer = answers.flat_map(answer => seen.filter(stored => stored.answer_for(groups) == answer))
  expect samples_at(client, "/cells?sort=is_new,sample&limit={rng.between(4, 20)}")
    == names_of(by_answer)
  counted = answers[rng.below(answers.size)]
  expect client.get(filtered("/cells/count", "is_new = {counted}")).int_at("count")
    == seen.count(stored => stored.answer_for(groups) == counted)

  if rng.choice(@cells) is some(asked) {
    is_seen = seen.any(stored => stored.id == asked.id)
    reply = client.get("/cells/{asked.id}")
    expect reply.status() == if is_seen { 200 } else { 404 }
    if is_seen {
      expect numbers_in(reply, "sent") == asked.sent.0
      expect reply.text_at("sent.centring") == letter_of(asked.sent.1)
      expect reply.json_at("conventional") == asked.conventional
      expect reply.json_at("is_new") == asked.answer_for(groups)
    }
  }

  (numbers, centring) = any_cell(edit rng)
  (within, tolerance) = tolerances[rng.below(tolerances.size)]
  sought = niggli.reduce(cell_of(numbers), centring)
  path = "{matches_path(numbers, letter_of(centring))}{within}&limit={rng.between(1, 5)}"
  conventional = client.get(path).json_at("conventional")
  expected = seen
    .filter(stored => stored.matches(sought, conventional, tolerance))
    .sorted_by(stored => (distance(sought, stored.cell), stored.id[..]))
  expect samples_at(client, path) == names_of(expected)
}

test "the server agrees with a plain list of cells" (seed: sim.Seed) {
  set_time_limit(2m)
  with_server(() => {
    var rng = random.new(seed), model = Model()
    for _ in 0..40 {
      match rng.below(20) {
        0..=12 => model.upload_one(edit rng)
        13..=16 => model.join_or_leave(edit rng)
        17..=18 => model.pass_a_day()
        else => {
          kill()
          start([])
        }
      }

      for member in model.members { model.expect_view(edit rng, member.client, member.groups) }
    }

    model.expect_view(edit rng, model.admin, Set())
  })
}
