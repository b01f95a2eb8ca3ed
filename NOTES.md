# Notes

## Rules that must always hold
1. Another group's unpublished cell never appears in my matches, searches, counts or pages, in any form.
2. Another group's unpublished cell never decides whether my cell counts as new.
3. My group's cell isn't published before its embargo has passed, and is at the next daily pass.
4. A reduced cell has its three lengths in nondecreasing order.
5. Reducing a cell that's already reduced gives it back unchanged.
6. Comparing two cells gives the same answer whichever comes first, at any tolerance and percent.
7. Only my group's members, and their keys, can add cells in its name.
8. A stored cell never changes or goes away, except that it's published once, and then stays so.
   That includes what was sent, and whether it was new.
9. A search lists every cell that I may see and that matches, whether it's longer or shorter than mine.
10. A cell as sent, its reduced cell and its conventional cell all describe the same lattice, but for
    rounding.
11. A group's members see, on each of its cells, the answer that its upload got about being new.
12. A removed admin can reach nothing, and there's always an admin left.

## Other rules
- Two reduced cells match if their lengths are within the tolerance, and either their angles are too,
  or one has another setting whose six numbers are all within it of the other's. The Niggli form can
  jump on a tiny change, so two matching cells may show angles such as 77° and 103°.
- A stored cell is matched by the conventional cell that it shows, which follows from its stored type.
  The cell that's sought has the type that an upload would get today. So a search for the numbers of
  a cell that was stored with too low a type may miss a cell whose own search finds it.
- Two lengths are within the tolerance if they differ by no more than its ångströms plus its percent
  of the shorter, in any setting. A difference of exactly the tolerance is a match, with any
  centring, since another 0.00001 Å is allowed for rounding. That goes for a tolerance of 0 too.
- The usual angle tolerance is 0.5°. Reduction can add one angle's error to another's, so an oblique
  cell on one of Niggli's boundaries is missed now and then, if it's only measured to 0.2°.
  (50, 50, 60, 91.2, 97, 120.2) and (50, 50, 60, 91.6, 97.4, 120.2) don't match, since their reduced
  betas are 0.8° apart. An `angle_tolerance` of 1 finds them.
- `/matches`, `/cells` and `/cells/count` refuse a parameter that they don't take, and name it.
- Matches are listed by the sum of their three differences in length, smallest first. Cells are
  listed newest first, unless a sort is given.
- Only a date that's written in a filter stands for its whole day. When `embargo_until` is compared
  with a time, it's the midnight that begins its day.
- A cell is stored even if it isn't new.
- A cell's `is_new` is shown to whoever is in its group now, including those who joined later. For
  everyone else it's null, also in filters, counts and sorts, and even once the cell is published.
  A false there could tell me that its group has an unpublished cell just like it.
- A cell that was stored without `is_new` keeps null for good. It can't be filled in, even from psql.
- A person may be in several groups, and sees the unpublished cells of each. An upload is judged new
  by what its own group can see.
- A cell stands for its whole lattice, with the points that its centring adds. Its reduced cell,
  volume, type and matches, and whether it's new, are that lattice's.
- A primitive cell that was reduced already keeps at least six decimal places of its lengths, and
  four of its angles. But if rounding takes it over one of Niggli's boundaries, as from 89.9999999°
  to 90°, it comes back in another setting. Its volume is rounded to 0.001 Å³.
- A centred cell is rounded a little more, by some millionths of a square ångström. So an edge of
  4.955 Å may be 4.9549999 in the reduced cell, where a filter for exactly 4.955 misses it.
- Only rounding, to a millionth of a square ångström, puts a cell on one of Niggli's boundaries. So
  quartz that's indexed in another setting may be stored with 89.999998°, 89.999998° and 60.000001°.
  It still matches, but a filter on `gamma` misses it.
- Lengths are 1 to 5,000 Å as sent. A cell is refused if its angles enclose no volume, or if it has
  lattice points under 1 Å apart, counting those that its centring adds.
- The lattice type is the most symmetric one whose conventional cell fits: lengths that should be
  equal differ by up to 0.02 Å, and each fixed angle is up to 0.2° out. Exactly that much fits,
  with any centring, since another 0.00004 Å or 0.0004° is allowed for rounding. A monoclinic cell is
  judged with its shortest a and c. A cell keeps the type that it was given when it was uploaded.
- The conventional cell follows from the reduced cell and its type. If several settings fit the type,
  it's the one that fits best, and a stored cell always shows the same one. Those that need the
  allowance for rounding only count if there's no other. If none fits, as for a row that was imported
  with the wrong type, it's the one that comes nearest.
- The reduced cell doesn't say which way the edges that were sent pointed. So an angle that was sent
  as 89.9° may be 90.1° in the conventional cell.
- An embargo covers the whole of its date, in UTC.
- The daily pass is at midnight UTC. A cell whose embargo is already over waits for the next one.
- A published cell is shown to everyone who can sign in. Nothing is open to the public.
- A cell can't be withdrawn, and its embargo can't be moved, even from psql. So a mistyped date
  that's still to come stands, and what a leaked key uploads stays for good.
- A reply's time needn't hide unpublished cells. Counting a range of lengths takes longer if it has
  hidden cells, so a member can estimate how many there are.
- An admin is trusted until they're removed. The role shows no unpublished cells, but an admin decides
  who is in each group and sets first passwords, and so could get in.
- Two admins can't remove each other if both were added by a build from before admins could be
  removed, or by two servers that started at the same moment. Any later admin can remove both.
- An ADMIN_NAME that an ordinary member already has adds no admin, and the log says so.
- A cell belongs to its group, and stays when its uploader leaves.
- An upload that's retried within a day under its `idempotency-key` gets its first reply again, even
  if its sender has since left the group, or its embargo date is now too old to send. Nothing more is
  stored. All of a person's keys share one set of these, so two instruments mustn't use the same one.
- A key uploads for the groups that its maker is in at the time. It ends when it's revoked, or its
  maker changes their password or is removed.
- Everyone who signs in can see the names of the groups. A name has up to 100 lower-case letters,
  digits and hyphens, and a sample's name has up to 200 characters.
- There's no reset for a forgotten password. An admin removes the account and adds it again.
