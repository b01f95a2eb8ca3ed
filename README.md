# Group Cell Registry

An HTTP service, on Postgres, where a lab's research groups store unit cells and look for matches.
Each cell is stored as it was sent and in its Niggli-reduced form. Only its group sees it until its
embargo is over, and a daily pass then shows it to the whole lab.

## Running it
Postgres 14 or later has to be installed. This serves http://127.0.0.1:8080 on a development database:

    ADMIN_NAME=admin ADMIN_PASSWORD='choose a long one' stet run

For real use, `stet release` writes a program to out/. Give it the same two settings, DATABASE_URL,
and if you need them HOST, PORT and HOSTS (the names that it answers to).

    api() { curl -s "127.0.0.1:8080$2" -H "Authorization: Bearer $1" "${@:3}"; }
    field() { python3 -c "import json, sys; print(json.load(sys.stdin)['$1'])"; }
    log_in() { curl -s 127.0.0.1:8080/login --json "$1" | field token; }

    # The admin adds a group, and a person to it.
    admin=$(log_in '{"name": "admin", "password": "choose a long one"}')
    id=$(api $admin /members --json '{"name": "ann", "password": "quartz and calcite"}' | field id)
    api $admin /groups/oxides -X PUT
    api $admin /groups/oxides/members/$id -X PUT

    # Ann makes a key, and her diffractometer uploads with it.
    ann=$(log_in '{"name": "ann", "password": "quartz and calcite"}')
    key=$(api $ann /keys --json '{"label": "D8", "password": "quartz and calcite"}' | field key)
    api $key /cells --json '{"group": "oxides", "sample": "quartz", "embargo_until": "2030-01-01",
      "a": 5.4052, "b": 4.9134, "c": 4.9134, "alpha": 60, "beta": 90, "gamma": 90}'
    api $key /cells --json '{"group": "oxides", "sample": "silicon", "embargo_until": "2030-01-01",
      "a": 5.431, "b": 5.431, "c": 5.431, "alpha": 90, "beta": 90, "gamma": 90, "centring": "F"}'

    # She looks for a match, and browses.
    api $ann '/matches?a=4.91&b=4.92&c=5.4&alpha=90.1&beta=89.9&gamma=120&length_tolerance=0.02'
    api $ann /cells -G -d sort=-volume --data-urlencode 'filter=lattice = "hexagonal_p" and volume < 500'

    # She lists the new cells that her group has found since a date, and counts them.
    new='filter=group = "oxides" and is_new = true and uploaded_at >= 2027-01-01'
    api $ann /cells -G --data-urlencode "$new"
    api $ann /cells/count -G --data-urlencode "$new"

### Replacing an admin
ADMIN_PASSWORD only sets a new admin's first password. Starting with another one changes nothing, so
use `POST /password` for that. To shut an admin out, restart with an ADMIN_NAME that has never been
used, and have the new admin remove them:

    ADMIN_NAME=second ADMIN_PASSWORD='choose another one' stet run

    second=$(log_in '{"name": "second", "password": "choose another one"}')
    api $second /members    # This gives each account's id and groups.
    api $second /members/THE_OLD_ADMINS_ID -X DELETE

That ends their sessions and keys, and restarting with their name doesn't bring them back. Accounts
and memberships that they added stay, so check those in the same list. An admin gets 403 on removing
themselves or a later admin, so there's always one left.

## Routes
Lengths are in ångströms and angles in degrees.

| Route | What it does |
|-|-|
| `POST /cells` | Stores a cell, and replies with it and `is_new`. It's the only route that takes a key. Send an `idempotency-key` header to make a retry safe |
| `GET /matches` | Lists the cells that match `a`, `b`, `c`, `alpha`, `beta`, `gamma` and `centring`, within `length_tolerance`, `length_percent` and `angle_tolerance`. It also gives the `reduced` cell, `lattice` and `conventional` cell of the one that's sought. A parameter that it doesn't know gets 400 |
| `GET /cells`, `/cells/count`, `/cells/:id` | Lists, counts or fetches cells. The first takes `filter`, `sort`, `limit` and `after`, and the second only `filter`. They give any other parameter 400 |
| `POST /login`, `/logout`, `/password` | Starts or ends a session, or changes `old_password` to `new_password` |
| `POST /keys`, `GET /keys`, `DELETE /keys/:id` | Makes, lists or revokes your keys |
| `GET /groups` | Lists the groups, and says which are yours |
| `POST /members`, `GET /members`, `DELETE /members/:id` | For the admin: accounts |
| `PUT /groups/:group`, `PUT` or `DELETE /groups/:group/members/:id` | For the admin: groups, and who is in them |

An upload's `embargo_until` is the last day, in UTC, on which only its group sees it. A date before
yesterday gets 400, and nothing is stored. For no embargo, send today's date, and the cell is
published at midnight.

An upload or a search may give a `centring`: P (the default), A, B, C, I, F or R. R means hexagonal
axes in the obverse setting, so its angles have to be within 1° of 90, 90 and 120. Send rhombohedral
axes as P.

A stored cell's six numbers, `volume` and `lattice` are those of the reduced cell of its whole
lattice. It's also shown in two other forms:

- `sent` has the six numbers and the `centring` as they were uploaded. It's null for a cell that was
  stored before those were kept.
- `conventional` has six numbers, a `centring` and a `volume`, in the setting below. They're as
  measured, and rounded to 0.0001 Å, 0.001° and 0.001 Å³.

| Type | Conventional edges |
|-|-|
| Cubic | The cube's |
| Tetragonal, hexagonal, rhombohedral | c is the unique axis. The last two have gamma near 120° |
| Orthorhombic | a ≤ b ≤ c. With C, a and b span the centred face, and only a ≤ b |
| Monoclinic | b is the unique axis, a and c are the shortest that give the centring, and beta is at least 90°. With P, a ≤ c |
| Triclinic | The reduced cell's |

Two lengths agree if they differ by no more than `length_tolerance` plus `length_percent` percent of
the shorter, plus 0.00001 Å for rounding. Two angles agree if they differ by no more than
`angle_tolerance`, and get no allowance for rounding.

| Parameter | Range | If it's left out |
|-|-|-|
| `length_tolerance` | 0 to 5,000 Å | 0.05 |
| `length_percent` | 0 to 100, and may have decimals | 1, or 0 if the request gives `length_tolerance` |
| `angle_tolerance` | 0 to 180° | 0.5 |

Two cells match if their reduced lengths agree, and so does one of these:
- their reduced angles, or all six numbers in another setting (see NOTES.md)
- all six numbers of their `conventional` cells as those are shown, if they have the same centring
  and it isn't P

So these pairs can still be missed at the usual tolerance, though all six numbers as sent agree. An
`angle_tolerance` of 1 or a `length_percent` of 2 finds each example.

| The two cells | Example |
|-|-|
| Are shown with different centrings, as when an angle is over 0.2° out | (80, 80, 100, 90, 90, 90) I and (80.6, 80.6, 99.5, 90, 90, 90.3) I, which is shown with F |
| Have their conventional edges in another order or setting | (100, 100, 90, 90, 90, 90) I and (99.3, 99.4, 90.8, 90, 90, 90) I, which is shown with 90.8 first |
| Have a reduced length that doesn't agree | (100, 70, 90, 90, 120, 90) C and (100.9, 70.6, 90.8, 90, 119.6, 90) C |
| Are shown with P, and are oblique or measured on skewed axes | (50, 50, 60, 91.2, 97, 120.2) and (50, 50, 60, 91.6, 97.4, 120.2) |
| Have angles that are exactly the tolerance apart, which rounding takes just past it | (5, 6, 30, 91, 92, 100) I, whose reduced gamma is 100.000001°, and (5, 6, 30, 91, 92, 99.5) I |

An upload `is_new` if nothing that its group can see matches it within 0.05 Å plus 1%, and 0.5°.
The stored cell keeps that answer as its own `is_new`, which never changes, and which an upload can't
set. It's null for a cell that was stored before answers were kept. It's also null for anyone outside
the cell's group, even once the cell is published, since it could tell of unpublished ones.

A list has up to `limit` items (100 at most). If it has a `next`, send that as `after` for the next page.

A `filter` or a `sort` can name these fields of a cell: `id`, `group`, `sample`, the six reduced numbers,
`volume`, `lattice`, `uploaded_at`, `embargo_until`, `published_at` and `is_new`. A filter has `=`, `!=`,
`<`, `<=`, `>`, `>=`, `in (…)`, `contains`, `starts_with`, `and`, `or` and `not`, as in
`group = "oxides" and uploaded_at >= 2027-01-01`. A null is found by `is_new = null`, and also by
`is_new != true`. A sort is a list such as `group,-volume`. False sorts before true, and null after both.
A date that's compared with `uploaded_at` or `published_at` stands for its whole day, in UTC. So
`uploaded_at <= 2027-01-07` takes in that day's cells. A time such as `2027-01-07T12:00:00Z` is exact.
A filter of more than 5,000 characters gets 400. Any request whose address and headers come to more
than 32 KB is refused before that, with 414 or 431.

`lattice` is one of `triclinic_p`, `monoclinic_p` or `_c`, `orthorhombic_p`, `_c`, `_i` or `_f`,
`tetragonal_p` or `_i`, `rhombohedral_r`, `hexagonal_p`, and `cubic_p`, `_i` or `_f`. Comparing it
with any other text by `=`, `!=` or `in` gets 400. For a whole family, write `lattice starts_with "cubic"`.

## Known limits
Among 200,000 cells of nearly the same lengths, requests that come at once can fail. Uploads of such
a cell may get 503, and searches that have to compare them all may get 500. No wrong answer is given.

## How it's checked
Reduction works on the dot products of a cell's edges, rounded to a millionth of a square ångström.
The proofs about cells cover reducing and comparing them. Reading a request's numbers, centring and
tolerances, storing a cell and writing the reply are only tested.

**Proved, about cells:**
- A reduced cell has its lengths in nondecreasing order, and reducing it again returns it unchanged.
  A cell that another program reduced is rounded first, so it may change (see NOTES.md).
- Reduction always ends, and its result meets all of Niggli's conditions. That it ends quickly, and
  keeps the same lattice, is only tested.
- A P cell keeps its volume. If its rounded dot products meet Niggli's conditions already, it isn't
  refused, and they don't change.
- An A, B, C or I cell reduces to half its volume, and an F cell to a quarter, but for rounding each
  dot product by up to two millionths more. R's third is only tested, and so is which points each
  letter adds.
- Comparing two cells, each with its lattice type, gives the same answer whichever comes first, at any
  tolerance and percent.
- Two cells match if all six reduced numbers are within the tolerance, and never if a reduced length
  isn't. The numbers as they were sent may all be within it, and still not match, as shown above.
- If the reduced lengths are within the tolerance and an angle isn't, two cells match exactly when one
  has another setting whose six numbers are all within it of the other's, or their conventional cells
  agree and have the same centring other than P. A setting is three of a cell's edges and diagonals
  that enclose the same volume. Working out its lengths and angles, or a conventional cell, is only
  tested.
- The margin that's worked out for a sought length takes in every length that agrees with it, longer
  or shorter. That a search uses those margins, and lists every match, is only tested.

**Proved, about who reaches which cells.** A proof can't see what SQL does, so **that other groups
can't see your unpublished cells is only tested.** These proofs say which functions in src/access.stet
get called. They trust that each one finds the right memberships or cells, and don't cover one that's
added there.
- A route can write a group's cells only after a check for membership of that group has passed, in
  the same transaction. That includes any route that's added later.
- An upload makes that check for its own caller, and the group that it names.
- The `is_new` beside `cell` in an upload's reply comes from a search that's given only what that
  group can see, even if the caller is in other groups too. That the answer is right, and that the
  stored cell has the same one, is only tested.
- Only the daily pass is handed every group's unpublished cells.

**Checked at run time:**
- Each reduction checks that the six numbers it returns give exactly the reduced dot products. The
  proofs about reduced cells rest on that check. That it always passes is only tested.
- Whichever route, job or other program writes, the database refuses to:
  - store lengths that are out of order
  - publish a cell before its embargo is over, or add one that's already published
  - unpublish a cell, or change when it was published
  - change anything else about a cell, including what was sent and whether it was new, or delete it

**Only tested:**
- Another group's unpublished cells make no difference to matches, searches, counts, pages or
  `is_new`. src/privacy.tests runs the server with and without such cells, and compares what's sent
  to another group's member, the admin, a stranger, a key, someone in two other groups and someone
  who has left. How long a reply takes isn't compared, and does depend on those cells.
- Everyone is shown all that they should be. src/model.tests plays drawn histories of uploads,
  memberships, days and restarts. It compares lists, counts, `/matches` and `is_new` with a plain
  list of all that's stored, and checks that just a group's members and their keys can upload for it.
- A group's members see the answer that each of its uploads got, after later uploads, daily passes and
  restarts. Everyone else sees null, also in filters, counts and sorts. src/was_new.tests has examples,
  and both of the tests above cover it. Cells that were stored without an answer show null.
- That an embargo date before yesterday is refused at any time of day, and a retry still gets its reply.
- The daily pass publishes every cell that's due, also after a stop, a crash or a database outage,
  and with 100,000 due while uploads go on.
- A drawn cell comes through floats, JSON and the database, and is unchanged by being sent back.
- Accounts, when sessions and keys end, and uploads that race or are retried.
- That an admin can remove just the earlier ones, who can then reach nothing, and that one is always
  left. src/admins.tests draws histories of starts and removals, and has admins act at once.
- Turning six numbers into dot products, and that only flat cells are refused.
- That every cell of a lattice reduces to the same form, where its dot products need no rounding.
- That a second measurement of a crystal is found at the usual tolerance. src/matches.tests draws
  20,000 pairs of each kind below. It adds the errors to a primitive cell with the shortest edges, and
  then changes the setting. The same errors on skewed axes can cause a miss.
  - Cubic, hexagonal, and primitive tetragonal or orthorhombic cells, with edges of 3 to 500 Å that
    differ up to tenfold, if each measurement is good to 0.01 Å and 0.2°.
  - Oblique cells on Niggli's boundaries, with edges of about 5 to 500 Å, if each is good to 0.005 Å
    and 0.05°. A rougher measurement of one of these is sometimes missed (see NOTES.md).
- That a centred protein is found again in any setting, if its lengths have changed by up to 0.9% and
  it keeps its type and the order of its edges. That's drawn 500 times for each of six types.
- That lengths which were sent exactly the tolerance apart agree, with any centring.
- That cells with the same lengths and clearly different volumes don't match.
- The defaults of a search's tolerances, and the limit on a filter's length. The costliest filters
  that we know of are answered at that length.
- That a filter refuses a lattice type that doesn't exist, and takes a date for its whole day.
- That a search of 200,000 cells, at any tolerance, doesn't read them over and over, and has time to
  compare all of their conventional cells. One whose length tolerance takes in all of them still needs
  several seconds.
- The lattice type and the volume that are shown. src/lattice.tests draws cells of each type that are
  exactly at its tolerance, and just past it.
- That a cell as sent, its reduced cell and its conventional cell are of one lattice.
  src/conventional.tests draws measured cells of every type, and compares the distances to their
  nearby lattice points. It also holds each conventional cell to the table above.
- That `sent` is what was uploaded, that a cell always shows the same conventional cell, and that
  cells which were stored without `sent` keep all that they had.
- The refusal of a bad centring, of R on other axes, and of unknown parameters in a search, a list or
  a count.
