# Reviews

## 2027-01-07, at 522fe5d
**No bug was found.** All of this was tried on the built server, with Postgres:

- 12,000 drawn cells of all 14 types, exact, measured or in other settings. Their reduced lengths and
  conventional cells agreed with a separate reduction, and no exact cell lost any symmetry.
- 8,000 uploads at the limits of length, angle and flatness. Each got 400, or was stored in order,
  reduced to itself and was found at a tolerance of 0.
- 12,000 second measurements, good to 0.01 Å and 0.2°. None of the kinds that README.md lists was missed.
- Odd names, dates, filters and cursors, every sort with one cell to a page, and a database whose time
  zone isn't UTC.
- A stranger, a key, the admin, another group and someone who has left, before and after a daily pass.
- 100 callers uploading one cell at once, and retries. With two servers, and one killed during 2,000
  uploads, each retried cell was stored once, and each crystal was new once.
- 300,000 cells. The pass published just those that were due, and the widest search took 9 s.

### For the owner to decide
README.md or NOTES.md allows each of these, but they could hurt a user. The worst is first.

1. **A centred cell can be missed, and called new, though all six numbers as sent are within the
   tolerance.** Upload (80, 80, 100, 90, 90, 90) I, and then (80.6, 80.6, 99.5, 90, 90, 90) I. Both
   are new, for good, and a search for the second doesn't list the first. With P they match. The
   lengths differ by under 1%, but that moves a reduced angle by 0.7°. An `angle_tolerance` of 1 finds
   it, but an upload can't ask for that. Among protein-sized pairs with the same angles, and lengths
   up to 0.9% apart, this hit 7% of tetragonal I, 10% of orthorhombic C or I, 3% of R, and no P.
   NOTES.md only warns of errors in an oblique cell's angles. Should cells also match by their
   conventional cells?
2. **An error in an oblique cell's angles can do the same.** The pair in NOTES.md is missed, as it
   says. So is a tetragonal cell that's measured on skewed axes, as (5, 30.414, 30, 9.26, 90, 90) and
   then with an alpha of 9.66°.
3. **A mistyped year publishes a cell, and nobody can stop it.** An `embargo_until` of `0027-01-07`
   got 201, and the next pass published the cell. Should a date that's long past be refused?
4. **A reply's time tells of unpublished cells.** An outsider's count of a range of lengths that held
   20,000 of them took 27 ms, and that of an empty range 3 ms. Both said 0. A single hidden cell made
   no difference that showed in 300 tries, even with a costly filter.
5. **A filter for an exact length can miss a centred cell.** (4.955, 4.955, 14.865, 90, 90, 90) I is
   stored with an `a` of 4.9549999, so `a = 4.955` doesn't find it.

## 2027-01-07, at d1c6989
**One bug was found,** at the edge of a rule. This looked where the review above didn't, on the built
server, with Postgres:

- 72,000 drawn conventional cells, with edges of 3 to 2,000 Å, at or just inside the tolerance of their
  type. None of the half that were just inside it lost any symmetry.
- An upgrade from the first build (1e0ae70). Its 1,500 cells, and its sessions, keys and retries, were
  kept. With both builds uploading to one database at once, each crystal was new once.
- `pg_dump` and `pg_restore`, `truncate`, and database connections cut during 400 retried uploads.
  No cell was lost, changed or stored twice.
- Repeated, empty and unknown fields and parameters, reused idempotency keys, odd account names and a
  second admin.
- 200,000 measurements of one crystal, with uploads and wide searches at once.

### Bug: a cell that's exactly 0.2° or 0.02 Å out can be stored with the wrong lattice type
NOTES.md says that a type fits if lengths that should be equal "differ by up to 0.02 Å, and each fixed
angle is up to 0.2° out". src/lattice.tests agrees that exactly the tolerance fits. Upload these:

| Cell | Right type | What was stored |
|-|-|-|
| (5.431, 5.431, 5.431, 90, 90, 90.2) F | `cubic_f` | `tetragonal_i` |
| (5.64, 5.64, 5.66, 90, 90, 90) F | `cubic_f` | `tetragonal_i` |
| (9.746, 8.899, 5.251, 90.2, 105.63, 90) C | `monoclinic_c` | `triclinic_p` |
| (6.63, 6.63, 9.79, 90, 90, 120.2) P | `hexagonal_p` | `orthorhombic_c` |

The first two are cubic if they're sent as P, and (5.64, 5.64, 5.64, 90, 90, 90.2) F is cubic too. A
cell keeps its type for good, so a filter on the right type never finds it, and its conventional cell
is the wrong type's. Angles that are given to one decimal place can easily land on this edge. With
edges of 4 to 20 Å and one angle 0.2° out, it hit 22% of 2,657 drawn cells of four centred types, 4 of
681 hexagonal ones, and no cubic P. NOTES.md says that rounding can affect a filter on an exact number,
but not that it can change a type.

A search has the same edge, though less rests on it. With a `length_tolerance` of 0.05,
(7.503, 47.598, 54.249, 90, 90, 90) I doesn't find (7.453, 47.598, 54.249, 90, 90, 90) I. It does with
0.050001, or with P, and NOTES.md says that "a difference of exactly the tolerance is a match".

### For the owner to decide
The worst is first. The five above are still open.

1. **An admin can't be removed or shut out.** Starting with a new ADMIN_PASSWORD leaves the old password
   working. A new ADMIN_NAME adds a second admin, but gets 403 `outranked` on removing the first. The
   first then joined a group and listed its 401 cells, 400 of them unpublished. NOTES.md trusts the
   admin, but what about one who has left the lab, or whose password was stolen and changed?
2. **A list or a count can quietly answer another question.** `/cells/count?group=metals` and
   `/cells?filtre=…` ignore the parameter and cover every visible cell, though `/matches` would refuse
   it. `lattice = "hexagonal"` counts 0, and isn't refused. A date means its midnight, so
   `uploaded_at = 2027-01-07` and `uploaded_at <= 2027-01-07` both miss that day's cells, which
   README.md doesn't say.
3. **With 200,000 cells of nearly the same lengths, some requests fail.** Nothing wrong was answered.
   - While one instrument kept uploading that crystal, two uploads with its lengths and other angles
     each got 503 after 30 s. Alone, one took 4.5 s.
   - With 32 instruments uploading it at once, 53 of 96 uploads got 503. At 50,000 cells none did.
   - With 8 searches at once that had to compare all of those cells, 3 of 40 got 500 for using too
     much CPU. With 4 at once none did.

## Dealt with since
The ticket "Five faults" covered the first review's gaps 1 and 3, and the second's bug and its gaps 1
and 2. README.md lists the pairs of cells that can still be missed. The other gaps stand.
