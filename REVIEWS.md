# Reviews

## 2027-01-07, at 522fe5d
**No bug was found.** All of this was tried on the built server, with Postgres:

- 12,000 drawn cells of all 14 types, exact, measured or in other settings. Their reduced lengths and
  conventional cells agreed with a separate reduction, and no exact cell lost any symmetry.
- 8,000 uploads at the limits of length, angle and flatness. Each got 400, or was stored in order,
  reduced to itself and was found at a tolerance of 0.
- 12,000 second measurements, good to 0.01 Å and 0.2°. None of the kinds that README.md lists was missed.
- Odd names, dates, filters and cursors, every sort with one cell to a page, and a database whose time
  zone isn't UTC.
- A stranger, a key, the admin, another group and someone who has left, before and after a daily pass.
- 100 callers uploading one cell at once, and retries. With two servers, and one killed during 2,000
  uploads, each retried cell was stored once, and each crystal was new once.
- 300,000 cells. The pass published just those that were due, and the widest search took 9 s.

### For the owner to decide
README.md or NOTES.md allows each of these, but they could hurt a user. The worst is first.

1. **A centred cell can be missed, and called new, though all six numbers as sent are within the
   tolerance.** Upload (80, 80, 100, 90, 90, 90) I, and then (80.6, 80.6, 99.5, 90, 90, 90) I. Both
   are new, for good, and a search for the second doesn't list the first. With P they match. The
   lengths differ by under 1%, but that moves a reduced angle by 0.7°. An `angle_tolerance` of 1 finds
   it, but an upload can't ask for that. Among protein-sized pairs with the same angles, and lengths
   up to 0.9% apart, this hit 7% of tetragonal I, 10% of orthorhombic C or I, 3% of R, and no P.
   NOTES.md only warns of errors in an oblique cell's angles. Should cells also match by their
   conventional cells?
2. **An error in an oblique cell's angles can do the same.** The pair in NOTES.md is missed, as it
   says. So is a tetragonal cell that's measured on skewed axes, as (5, 30.414, 30, 9.26, 90, 90) and
   then with an alpha of 9.66°.
3. **A mistyped year publishes a cell, and nobody can stop it.** An `embargo_until` of `0027-01-07`
   got 201, and the next pass published the cell. Should a date that's long past be refused?
4. **A reply's time tells of unpublished cells.** An outsider's count of a range of lengths that held
   20,000 of them took 27 ms, and that of an empty range 3 ms. Both said 0. A single hidden cell made
   no difference that showed in 300 tries, even with a costly filter.
5. **A filter for an exact length can miss a centred cell.** (4.955, 4.955, 14.865, 90, 90, 90) I is
   stored with an `a` of 4.9549999, so `a = 4.955` doesn't find it.
