# Group Cell Registry

A shared crystallography lab indexes many samples, and its research groups want to know whether a
unit cell has been seen before. This HTTP service keeps the lab's cells in Postgres, and finds those
that match a given one, even if it was indexed on other axes.

People and instruments upload cells. Each is stored as it was sent and in its Niggli-reduced form,
a standard choice of edges for its lattice. Only its own group sees it until its embargo is over. A
daily pass then publishes it to everyone who can sign in. Nothing is open to the public.

## Uploading a cell and looking for a match
You need Postgres 14 or later. This serves http://127.0.0.1:8080 on a development database:

    ADMIN_NAME=admin ADMIN_PASSWORD='choose a long one' stet run

Run the rest in bash, in another terminal. First the admin adds a group, and adds Ann to it.

    api() { curl -s "127.0.0.1:8080$2" -H "Authorization: Bearer $1" "${@:3}"; }
    field() { python3 -c "import json, sys; print(json.load(sys.stdin)['$1'])"; }
    log_in() { curl -s 127.0.0.1:8080/login --json "$1" | field token; }

    admin=$(log_in '{"name": "admin", "password": "choose a long one"}')
    id=$(api $admin /members --json '{"name": "ann", "password": "quartz and calcite"}' | field id)
    api $admin /groups/oxides -X PUT
    api $admin /groups/oxides/members/$id -X PUT

Ann makes a key, and her diffractometer uploads a cell of quartz with it. Lengths are in ångströms
and angles in degrees.

    ann=$(log_in '{"name": "ann", "password": "quartz and calcite"}')
    key=$(api $ann /keys --json '{"label": "D8", "password": "quartz and calcite"}' | field key)
    api $key /cells --json '{"group": "oxides", "sample": "quartz", "embargo_until": "2099-01-01",
      "a": 5.4052, "b": 4.9134, "c": 4.9134, "alpha": 60, "beta": 90, "gamma": 90}'

The reply is this, with an `id` and an `uploaded_at` of its own:

```json
{"is_new": true,
 "cell": {"id": "…", "group": "oxides", "sample": "quartz",
  "a": 4.9134, "b": 4.9134, "c": 5.4052, "alpha": 90, "beta": 90, "gamma": 120,
  "volume": 113.007, "lattice": "hexagonal_p",
  "uploaded_at": "…", "embargo_until": "2099-01-01", "published_at": null,
  "sent": {"a": 5.4052, "b": 4.9134, "c": 4.9134, "alpha": 60, "beta": 90, "gamma": 90, "centring": "P"},
  "is_new": true,
  "conventional": {"a": 4.9134, "b": 4.9134, "c": 5.4052, "alpha": 90, "beta": 90, "gamma": 120,
   "centring": "P", "volume": 113.007}}}
```

- `is_new` says that nothing which the group can see matches the cell at the usual tolerance. The
  cell is stored either way.
- The six numbers, `volume` and `lattice` describe the reduced cell.
- `sent` is what was uploaded, and `conventional` is the cell as a paper would give it.
- `published_at` is null until the daily pass publishes the cell.

Later Ann measures another crystal, and looks for a match.

    api $ann '/matches?a=4.91&b=4.92&c=5.4&alpha=90.1&beta=89.9&gamma=120'

```json
{"reduced": {"a": 4.91, "b": 4.9150076, "c": 5.4, "alpha": 90.000204, "beta": 90.1, "gamma": 119.899045},
 "lattice": "hexagonal_p",
 "conventional": {"a": 4.92, "b": 4.915, "c": 5.4, "alpha": 90, "beta": 90.1, "gamma": 120.101,
  "centring": "P", "volume": 112.972},
 "items": [{"id": "…", "group": "oxides", "sample": "quartz", …}]}
```

`reduced`, `lattice` and `conventional` describe the cell that she sent, which isn't stored. `items`
has the matches that she may see, each shown as the upload's `cell` was, so this crystal looks like
the quartz. The one whose three reduced lengths differ least in total comes first. An empty list
means that nothing she may see matches.

She can also browse, or count the new cells that her group has found since a date.

    api $ann /cells -G -d sort=-volume --data-urlencode 'filter=lattice = "hexagonal_p" and volume < 500'
    api $ann /cells/count -G --data-urlencode 'filter=group = "oxides" and is_new = true and uploaded_at >= 2027-01-01'

## Routes
| Route | What it does |
|-|-|
| `POST /cells` | Stores a cell. It's the only route that takes a key. Send an `idempotency-key` header to make a retry safe |
| `GET /matches` | Lists the cells that match `a`, `b`, `c`, `alpha`, `beta`, `gamma` and `centring`, within `length_tolerance`, `length_percent` and `angle_tolerance`. It takes `limit` and `after` too |
| `GET /cells`, `/cells/count`, `/cells/:id` | Lists, counts or fetches cells. The first takes `filter`, `sort`, `limit` and `after`, and the second only `filter` |
| `POST /login`, `/logout`, `/password` | Starts or ends a session, or changes `old_password` to `new_password` |
| `POST /keys`, `GET /keys`, `DELETE /keys/:id` | Makes, lists or revokes your keys |
| `GET /groups` | Lists all of the groups, and says which are yours |
| `POST /members`, `GET /members`, `DELETE /members/:id` | Lets the admin add, list or remove accounts |
| `PUT /groups/:group`, `PUT` or `DELETE /groups/:group/members/:id` | Lets the admin add groups, and say who is in them |

`GET /matches`, `/cells` and `/cells/count` refuse any other parameter with a 400 that names it. If a
list has a `next`, send that as `after` for the next page.

### Uploads
`embargo_until` is the last day, in UTC, on which only the group sees the cell. The daily pass is at
midnight UTC, so for no embargo, send today's date. A date before yesterday gets 400, and nothing is
stored. A cell with yesterday's date waits for the next pass.

An upload or a search may give a `centring`: P (the default), A, B, C, I, F or R. The cell then stands
for its whole lattice, with the points that the centring adds. R means hexagonal axes in the obverse
setting, so its angles have to be within 1° of 90, 90 and 120. Send rhombohedral axes as P.

`lattice` is one of `triclinic_p`, `monoclinic_p` or `_c`, `orthorhombic_p`, `_c`, `_i` or `_f`,
`tetragonal_p` or `_i`, `rhombohedral_r`, `hexagonal_p`, and `cubic_p`, `_i` or `_f`. It decides the
edges of the `conventional` cell, whose numbers are as measured, to 0.0001 Å and 0.001°. Volumes are
to 0.001 Å³.

| Type | Conventional edges |
|-|-|
| Cubic | The cube's |
| Tetragonal, hexagonal, rhombohedral | c is the unique axis. The last two have gamma near 120° |
| Orthorhombic | a ≤ b ≤ c. With C, a and b span the centred face, and only a ≤ b |
| Monoclinic | b is the unique axis, a and c are the shortest that give the centring, and beta is at least 90°. With P, a ≤ c |
| Triclinic | The reduced cell's |

A stored cell keeps its upload's `is_new`, which an upload can't set. Whoever is in its group now sees
that, even if they joined later. For everyone else it's null, also in filters, counts and sorts, and
even once the cell is published, since a false could tell of an unpublished cell. Cells that were
stored before `sent` or `is_new` was kept have null there for good.

### Matches
Two lengths agree if they differ by no more than `length_tolerance`, plus `length_percent` percent of
the shorter, plus 0.00001 Å for rounding. Two angles agree if they differ by no more than
`angle_tolerance`, and get no allowance for rounding. The usual tolerance is 0.05 Å plus 1%, and 0.5°.

| Parameter | Range | If it's left out |
|-|-|-|
| `length_tolerance` | 0 to 5,000 Å | 0.05 |
| `length_percent` | 0 to 100, and may have decimals | 1, or 0 if the request gives `length_tolerance` |
| `angle_tolerance` | 0 to 180° | 0.5 |

Two cells match if their reduced lengths agree, and one of these is true as well:
- Their reduced angles agree.
- One has another setting whose six numbers all agree with the other's. A setting is three of a cell's
  edges and diagonals that enclose the same volume. The Niggli form can jump on a tiny change, so two
  matching cells may show angles such as 77° and 103°.
- Their `conventional` cells have the same centring, which isn't P, and all six numbers agree as
  they're shown.

### Browsing
A `filter` or a `sort` can name these fields of a cell: `id`, `group`, `sample`, the six reduced numbers,
`volume`, `lattice`, `uploaded_at`, `embargo_until`, `published_at` and `is_new`. A sort is a list such as
`group,-volume`, and without one the newest cells come first. False sorts before true, and null after both.

A filter has `=`, `!=`, `<`, `<=`, `>`, `>=`, `in (…)`, `contains`, `starts_with`, `and`, `or` and `not`.
- A null is found by `is_new = null`, and also by `is_new != true`.
- A date that's compared with `uploaded_at` or `published_at` stands for its whole day, in UTC. So
  `uploaded_at <= 2027-01-07` takes in that day's cells. A time such as `2027-01-07T12:00:00Z` is exact.
- Comparing `lattice` by `=`, `!=` or `in` with a text that isn't a type gets 400. For a whole family,
  write `lattice starts_with "cubic"`.

## Limits
- Lengths are 1 to 5,000 Å as they're sent. A cell is refused if its angles enclose no volume, or if it
  has lattice points under 1 Å apart, counting those that its centring adds.
- A group's name has up to 100 lower-case letters, digits and hyphens. A sample's has up to 200 characters.
- A list has up to `limit` items, which is 100 at most.
- A filter of more than 5,000 characters gets 400. Any request whose address and headers come to more
  than 32 KB is refused before that, with 414 or 431.
- Among 200,000 cells, a search whose length tolerance takes in all of them needs several seconds.
- Among 200,000 cells of nearly the same lengths, requests that come at once can fail. Uploads of such
  a cell may get 503, and searches that have to compare them all may get 500.

### Pairs that can be missed
These pairs don't match at the usual tolerance, though all six numbers as sent agree. An
`angle_tolerance` of 1 finds each example but the third, which a `length_percent` of 2 finds.

| The two cells | Example |
|-|-|
| Are shown with different centrings, as when an angle is over 0.2° out | (80, 80, 100, 90, 90, 90) I and (80.6, 80.6, 99.5, 90, 90, 90.3) I, which is shown with F |
| Have their conventional edges in another order or setting | (100, 100, 90, 90, 90, 90) I and (99.3, 99.4, 90.8, 90, 90, 90) I, which is shown with 90.8 first |
| Have a reduced length that doesn't agree | (100, 70, 90, 90, 120, 90) C and (100.9, 70.6, 90.8, 90, 119.6, 90) C |
| Are shown with P, and are oblique or measured on skewed axes, so that reduction adds one angle's error to another's | (50, 50, 60, 91.2, 97, 120.2) and (50, 50, 60, 91.6, 97.4, 120.2), whose reduced betas are 0.8° apart |
| Have angles that are exactly the tolerance apart, which rounding takes just past it | (5, 6, 30, 91, 92, 100) I, whose reduced gamma is 100.000001°, and (5, 6, 30, 91, 92, 99.5) I |

## Running it for a lab
`stet release` writes a program to out/. Give it ADMIN_NAME, ADMIN_PASSWORD and DATABASE_URL, and if
you need them HOST, PORT and HOSTS (the names that it answers to).

### Replacing an admin
ADMIN_PASSWORD only sets a new admin's first password. Starting with another one changes nothing, so
use `POST /password` for that. To shut an admin out, restart with an ADMIN_NAME that has never been
used, and have the new admin remove them:

    ADMIN_NAME=second ADMIN_PASSWORD='choose another one' stet run

    second=$(log_in '{"name": "second", "password": "choose another one"}')
    api $second /members    # This gives each account's id and groups.
    api $second /members/THE_OLD_ADMINS_ID -X DELETE

That ends their sessions and keys, and restarting with their name doesn't bring them back. Accounts
and memberships that they added stay, so check those in the same list. An admin gets 403 on removing
themselves or a later admin, so there's always one left.

## How it's checked
The numbers are those of the rules in NOTES.md. The proofs cover reducing and comparing cells, and
which functions of src/access.stet a route calls. They can't see what SQL does, and don't cover a
function that's added to that file. Whatever isn't called proved here is only tested, such as reading
a request, storing a cell and writing the reply.

- **Unpublished cells stay hidden (1).** This is only tested. src/privacy.tests runs the server with
  and without such cells, and compares what's sent to people and keys outside the group.
- **They don't decide what's new (2).** It's proved that the `is_new` beside `cell` in an upload's reply
  comes from a search that's given its group's view of the cells, and not its caller's. That the view
  has the right cells, and that the answer is right, is only tested.
- **An embargo is kept (3).** The database refuses to publish a cell early. It's proved that only the
  daily pass calls the function that gives every group's unpublished cells. That it publishes all that
  are due, even after a crash or an outage, is only tested.
- **A reduced cell is in order, and reducing it again changes nothing (4, 5).** Both are proved, and so
  is that reduction ends with Niggli's conditions met. Reduction works on rounded dot products, and
  the proofs rest on a check, at every call, that its six numbers give exactly those. That the check
  always passes, and that only flat cells are refused, is only tested. A cell that another program
  reduced is rounded first, so it may change.
- **Either cell may come first (6).** It's proved that comparing two cells, each with its lattice type,
  gives the same answer in either order, at any tolerance.
- **Only members add a group's cells (7).** It's proved that a route gets a group's cells to write only
  after a membership check has passed in the same transaction, and that an upload checks its own caller
  and group. That the check finds the right memberships, and when keys end, is only tested.
- **A stored cell never changes (8).** The database refuses every change but its one publication,
  whichever program writes. That's tested, and not proved.
- **A search lists every match (9).** It's proved that two cells match exactly as "Matches" says, and
  that the margin for a sought length takes in every length that agrees with it. Working out a setting's
  numbers or a conventional cell is only tested. So is the search itself, which src/model.tests compares
  with a plain list of cells through drawn histories of a lab.
- **A cell's three forms are one lattice (10).** This is only tested, and so is the lattice type. It's
  proved that reduction keeps a P cell's volume, halves that of an A, B, C or I cell and quarters that
  of an F cell, but for rounding.
- **Members see what was new (11), and a removed admin is shut out (12).** These are only tested.

Tests also draw second measurements of a crystal, and find each of these at the usual tolerance. The
errors in the first two are on the shortest primitive edges, and on skewed axes they can cause a miss.
- A cubic, hexagonal, or primitive tetragonal or orthorhombic cell is found if it's good to 0.01 Å and
  0.2°, with edges of 3 to 500 Å that differ up to tenfold.
- An oblique cell on one of Niggli's boundaries is found if it's good to 0.005 Å and 0.05°, with edges
  of about 5 to 500 Å.
- A centred protein that isn't cubic is found if its lengths have changed by up to 0.9%, and it keeps
  its type and the order of its edges.
