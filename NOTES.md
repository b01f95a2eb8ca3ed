# Notes

## Open questions about the spec
- **Are uploaded cells primitive?** The spec gives a cell as six numbers, with no centring, so each
  is taken as primitive. A centred cell has to be converted first, or it stands for another lattice.
- **Who is "everyone"?** Here it's everyone who can sign in. Nothing is open to the public.
- **Is a length tolerance absolute or relative?** Here it's absolute, in ångströms.
- **When does an embargo pass?** Here it covers the whole of its date, in UTC.
- **When is a cell new?** Here, when nothing that its group can see matches it within 0.05 Å and 0.5°.
- **Is the admin trusted?** Here they are. The role shows no unpublished cells, but the admin decides
  who is in each group and sets first passwords, and so could get in.
- **May a cell be withdrawn, or its embargo moved?** The spec has neither, so neither is possible.

## Rules that must always hold
1. Another group's unpublished cell never appears in my matches, searches, counts or pages.
2. Another group's unpublished cell never decides whether my cell counts as new.
3. My group's cell isn't published before its embargo has passed, and is at the next daily pass.
4. A reduced cell has its three lengths in nondecreasing order.
5. Reducing a cell that's already reduced gives it back unchanged.
6. Comparing two reduced cells gives the same answer whichever comes first.
7. Only my group's members, and their keys, can add cells in its name.
