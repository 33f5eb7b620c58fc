# Reviews

## 2027-01-09, of commit 76f3e0b
No new bug. This looked where the review below didn't, in the built server. That review's bug, a code
pasted with minus signs, is still there.

### For the owner to decide
These follow NOTES.md, or are the server library's way, but each could hurt a user. The worst is first.

1. **A screw whose point comes out through the seat is released.** As the bench's last step, drive a
   4 × 120 screw up through rail and seat from (600, 200, 340). Its point stands 10 mm above where people
   sit, and the report has no problem. Should a tip that ends in the open, with no nut, be reported?
2. **The page doesn't say which way up a part goes.** Give right-end a foot at x 1060 to 1160, y 0 to 400,
   z 0 to 80. It's released. Upside down, that part fits every word and number of its step, but it hits
   the rail. With the foot at z 100 to 180, the page is the same but for its code. Only a `note` can tell
   the shopper, and nothing asks the writer for one.
3. **The page doesn't give head sizes.** Take off the seat's right lip. Give left-bolt a head 13 wide and
   4 high, as "Bolt A", and right-bolt one 40 wide and 35 high, as "Bolt B". It's released, and the page
   lists both as 6 × 70 mm. If the shopper swaps them, the seat can't go on.
4. **Full memory takes a released leaflet away, even after a restart** (see 8 below). With
   `STET_MEMORY=512M`, release the largest design, and save drafts until they're refused: about 42 of the
   largest and 170 of 200 KB. That leaflet's page got 503, and did again after a restart. The bench's
   leaflet, logging in and disabling the writer still worked. README.md doesn't name that setting.
5. **Behind a proxy, a stranger can keep the admin from logging in.** While six callers guessed at
   `admin`, the right password got 429 from their address in 10 of 11 tries, and 200 from another. Behind
   a proxy everyone has one address, unless `STET_BEHIND_PROXY` is set. README.md doesn't name it, and
   NOTES.md says that there's no rate limit.
6. **A code typed in full-width letters gets 404,** as a Japanese or Chinese keyboard can type it
   (ＭＨＦＧ－Ｑ６２Ｎ－…). No wrong leaflet is given.

### What found nothing
- Four earlier builds (ac56bb5, 0263cbc, 530afa6 and 0585cd6) each saved over 1,500 random revisions, and
  released about half. Today's build gave the same revisions, reports and leaflets, byte for byte, and the
  same pages for the last two builds. Killing it at 14 moments as it started on that data lost none of the
  leaflets sampled. The build before `on_top` refused data that has it, and did no harm.
- The words of over 5,000 released pages, read back and compared with their designs: places, sizes,
  directions, tools, washers, and the step numbers of bolts, barrel nuts and dowels.
- Designs of up to 8 MB whose names and notes are all quotes, emoji or control characters, with pages of
  up to 28 MB. With 12 of the largest checks at once, the bench's page took under a second.
- A limit on file size, standing in for a full disk: writes got 507, even logging in and disabling an
  account, but leaflets were served, and every save that got 201 was there after a kill.
- Five kinds of write, held half sent while their caller was disabled, demoted or logged out. Idempotency
  keys, repeated and reused. Other spellings of an admin's own id. Vietnamese names and passwords.
- Paging through 4,000 revisions while more were saved, and nearly as many batches. Shoppers with tracking
  parameters, stale tokens or cookies. Bodies that were cut short, doubled or compressed.

There was no browser to use, so neither review has seen the page drawn or printed.

## 2027-01-09, of commit 04a1fad
One small bug. "The bench" is examples/bench.json. All of this was seen in the built server.

### Bug: a code pasted with minus signs for its hyphens finds no leaflet
- **Input:** release the bench, replace each hyphen of its code with − (U+2212), and ask for
  `GET /?code=5102%E2%88%92ET4M%E2%88%92S7KY`, or for `/leaflets/` with that code.
- **Right answer:** 200 and the leaflet. NOTES.md says that "dashes of any kind are skipped". Unicode
  lists this character as a dash, and a shopper can't tell it from an en dash, which works.
- **What it did:** 404 on both routes, and the page says "No leaflet has that code". The swung dash
  (U+2053) does the same. Typing the code again works, and no wrong leaflet is given.

### For the owner to decide
These follow NOTES.md or README.md, so they aren't counted as bugs, but each could hurt a user. The
worst is first.

1. **A nut that no spanner can grip is released.** A tool's space stops at the nut's outer face, even
   without `on_top`, so nothing checks for room beside the nut. Before the bench's seat, add a brace
   (x 500 to 600, y 220 to 240, z 340 to 400), an `m6x70` driven backward through rail and brace from
   (550, 180, 370), and an 11 × 5 nut on it at y = 245, with a spanner 60 wide. Thicken the brace to
   y = 245, except for a 12 × 12 pocket around the nut. It's released, with 0.5 mm beside the nut.
   A bolt's head beside such a lip gets `tool_blocked`. Should a spanner need room beside a nut too?
2. **A removed admin can keep a way in.** Admin x adds admin y, and is then disabled. With the password
   that x chose, y released a batch and disabled the first admin. The staff list doesn't say who added y.
3. **Leaving out head sizes hides a clash.** Move the seat's left lip to x −30 to 0, so that it slides
   down over left-bolt's head. It's released. With a 13 × 4 head, it's a deadlock.
4. **Fastenings that hold nothing are released.** Each of these was: left-bolt at x = −29, which goes
   1 mm into the rail with its head clear of the wood; a barrel nut 2 mm wide on a 6 mm bolt; the nut
   above at y = 250, 5 mm clear of the plain brace; and that nut at y = 245 with a 2 mm cap, which the
   bolt goes right through. So was a bench with no fasteners, whose rail goes first, in mid-air.
5. **Names that look the same are released.** Hardware named "Đinh vít" and "Ðinh vít" (U+0110 and
   U+00D0) gets no `same_name`. Nor does "Screw" with and without a zero-width space at its end. The
   shopper can't tell which one a step means, and a released leaflet can't be corrected.
6. **A bolt reached from the side can be a deadlock for 1 mm** (the open question in NOTES.md). Give the
   bolts 13 × 4 heads and an `on_top` key, left-bolt an `approach` of down, and left-end a moulding at
   x −1 to 0, z 400 to 420. It has `fastener_blocked`, and a deadlock. So do bolts at z = 355 and 385,
   if the lower is reached from above and the upper from below.
7. **A tool's square space can give a deadlock where the round tool fits.** A block on left-end at
   x −20 to 0, y 260 to 280, z 430 to 440 is 85 mm from left-bolt's axis, and blocks a key that sweeps 70.
8. **A writer can fill the memory.** With 41 of the largest revisions, the server peaked at 430 MB, and
   none can be removed.

### What found nothing
- 30,000 random small designs, with heads, washers, nuts, barrel nuts, dowels, side approaches and
  `on_top`, against a separate model. Problems, suggestions and whether there's a deadlock all agreed.
  500 were released, had the right places and tool spaces, and were the same after two restarts.
- 38,000 names, against Python's case folding and accents. Repeated JSON keys, odd numbers, nulls,
  unknown fields, markup in names, odd queries, and paging among products with like ids.
- Strangers and lower roles on staff routes, repeated writes, 24 releases of one batch at once, 24 saves
  at once, two admins who disable each other, and stopping or killing the server during releases.
- Each data file cut short or removed: the server kept the newest releases, or refused to start. A second
  server on the same data didn't start, and a linked data folder worked.
- The largest `on_top` design, in order, reversed and reached from the side: under a second a request.
