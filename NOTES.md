# Notes

## Rules that must always hold
1. Another group's unpublished cell never appears in my matches, searches, counts or pages, in any form.
2. Another group's unpublished cell never decides whether my cell counts as new.
3. My group's cell isn't published before its embargo has passed, and is at the next daily pass.
4. A reduced cell has its three lengths in nondecreasing order.
5. Reducing a cell that's already reduced gives it back unchanged.
6. Comparing two cells gives the same answer whichever comes first, at any tolerance and percent.
7. Only my group's members, and their keys, can add cells in its name.
8. A stored cell never changes or goes away, except that it's published once, and then stays so.
   That includes what was sent, and whether it was new.
9. A search lists every cell that I may see and that matches, whether it's longer or shorter than mine.
10. A cell as sent, its reduced cell and its conventional cell all describe the same lattice, but for
    rounding.
11. A group's members see, on each of its cells, the answer that its upload got about being new.
12. A removed admin can reach nothing, and there's always an admin left.

## Other rules
### Cells
- Reduction rounds a cell's dot products to a millionth of a square ångström, and a centred cell's by
  a few millionths more. A primitive cell that was reduced already keeps at least six decimal places of
  its lengths and four of its angles, unless rounding takes it over one of Niggli's boundaries, as from
  89.9999999° to 90°. It then comes back in another setting. Nothing else puts a cell on a boundary, so
  quartz that's indexed in another setting may be stored with 89.999998°, 89.999998° and 60.000001°,
  and a centred cell's 4.955 Å as 4.9549999. Those still match, but a filter for the exact number
  misses them.
- The lattice type is the most symmetric one whose conventional cell fits: lengths that should be
  equal differ by up to 0.02 Å, and each fixed angle is up to 0.2° out. Exactly that much fits,
  with any centring, since another 0.00004 Å or 0.0004° is allowed for rounding. A monoclinic cell is
  judged with its shortest a and c.
- The conventional cell follows from the reduced cell and its type, so an angle that was sent as 89.9°
  may be shown as 90.1°. If several settings fit the type, it's the one that fits best, and a stored
  cell always shows the same one. Those that need the allowance for rounding only count if there's no
  other. If none fits, as for a row that was imported with the wrong type, it's the one that comes nearest.
- A cell keeps the type that it was given when it was uploaded, and is matched by that type's
  conventional cell. The cell that's sought has the type that an upload would get today. So a search for
  the numbers of a cell that was stored with too low a type may miss a cell whose own search finds it.
- When a filter compares `embargo_until` with a time, it's the midnight that begins its day.

### Uploads
- A cell belongs to its group, and stays when its uploader leaves. By rule 8, a mistyped embargo date
  that's still to come stands, and what a leaked key uploads stays for good.
- An upload that's retried within a day under its `idempotency-key` gets its first reply again, even
  if its sender has since left the group, or its embargo date is now too old to send. Nothing more is
  stored. All of a person's keys share one set of these, so two instruments mustn't use the same one.
- A key uploads for the groups that its maker is in at the time. It ends when it's revoked, or its
  maker changes their password or is removed.

### People
- A person may be in several groups, and sees the unpublished cells of each.
- A reply's time needn't hide unpublished cells. Counting a range of lengths takes longer if it has
  hidden cells, so a member can estimate how many there are.
- An admin is trusted until they're removed. The role shows no unpublished cells, but an admin decides
  who is in each group and sets first passwords, and so could get in.
- Two admins can't remove each other if both were added by a build from before admins could be
  removed, or by two servers that started at the same moment. Any later admin can remove both.
- An ADMIN_NAME that an ordinary member already has adds no admin, and the log says so.
- There's no reset for a forgotten password. An admin removes the account and adds it again.
