# Reviews

## 2027-01-09, of commit 04a1fad
One small bug. "The bench" is examples/bench.json. All of this was seen in the built server.

### Bug: a code pasted with minus signs for its hyphens finds no leaflet
- **Input:** release the bench, replace each hyphen of its code with − (U+2212), and ask for
  `GET /?code=5102%E2%88%92ET4M%E2%88%92S7KY`, or for `/leaflets/` with that code.
- **Right answer:** 200 and the leaflet. NOTES.md says that "dashes of any kind are skipped". Unicode
  lists this character as a dash, and a shopper can't tell it from an en dash, which works.
- **What it did:** 404 on both routes, and the page says "No leaflet has that code". The swung dash
  (U+2053) does the same. Typing the code again works, and no wrong leaflet is given.

### For the owner to decide
These follow NOTES.md or README.md, so they aren't counted as bugs, but each could hurt a user. The
worst is first.

1. **A nut that no spanner can grip is released.** A tool's space stops at the nut's outer face, even
   without `on_top`, so nothing checks for room beside the nut. Before the bench's seat, add a brace
   (x 500 to 600, y 220 to 240, z 340 to 400), an `m6x70` driven backward through rail and brace from
   (550, 180, 370), and an 11 × 5 nut on it at y = 245, with a spanner 60 wide. Thicken the brace to
   y = 245, except for a 12 × 12 pocket around the nut. It's released, with 0.5 mm beside the nut.
   A bolt's head beside such a lip gets `tool_blocked`. Should a spanner need room beside a nut too?
2. **A removed admin can keep a way in.** Admin x adds admin y, and is then disabled. With the password
   that x chose, y released a batch and disabled the first admin. The staff list doesn't say who added y.
3. **Leaving out head sizes hides a clash.** Move the seat's left lip to x −30 to 0, so that it slides
   down over left-bolt's head. It's released. With a 13 × 4 head, it's a deadlock.
4. **Fastenings that hold nothing are released.** Each of these was: left-bolt at x = −29, which goes
   1 mm into the rail with its head clear of the wood; a barrel nut 2 mm wide on a 6 mm bolt; the nut
   above at y = 250, 5 mm clear of the plain brace; and that nut at y = 245 with a 2 mm cap, which the
   bolt goes right through. So was a bench with no fasteners, whose rail goes first, in mid-air.
5. **Names that look the same are released.** Hardware named "Đinh vít" and "Ðinh vít" (U+0110 and
   U+00D0) gets no `same_name`. Nor does "Screw" with and without a zero-width space at its end. The
   shopper can't tell which one a step means, and a released leaflet can't be corrected.
6. **A bolt reached from the side can be a deadlock for 1 mm** (the open question in NOTES.md). Give the
   bolts 13 × 4 heads and an `on_top` key, left-bolt an `approach` of down, and left-end a moulding at
   x −1 to 0, z 400 to 420. It has `fastener_blocked`, and a deadlock. So do bolts at z = 355 and 385,
   if the lower is reached from above and the upper from below.
7. **A tool's square space can give a deadlock where the round tool fits.** A block on left-end at
   x −20 to 0, y 260 to 280, z 430 to 440 is 85 mm from left-bolt's axis, and blocks a key that sweeps 70.
8. **A writer can fill the memory.** With 41 of the largest revisions, the server peaked at 430 MB, and
   none can be removed.

### What found nothing
- 30,000 random small designs, with heads, washers, nuts, barrel nuts, dowels, side approaches and
  `on_top`, against a separate model. Problems, suggestions and whether there's a deadlock all agreed.
  500 were released, had the right places and tool spaces, and were the same after two restarts.
- 38,000 names, against Python's case folding and accents. Repeated JSON keys, odd numbers, nulls,
  unknown fields, markup in names, odd queries, and paging among products with like ids.
- Strangers and lower roles on staff routes, repeated writes, 24 releases of one batch at once, 24 saves
  at once, two admins who disable each other, and stopping or killing the server during releases.
- Each data file cut short or removed: the server kept the newest releases, or refused to start. A second
  server on the same data didn't start, and a linked data folder worked.
- The largest `on_top` design, in order, reversed and reached from the side: under a second a request.
