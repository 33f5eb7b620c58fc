# Notes

## What must always hold
1. No published step moves anything through what's already assembled, heads and washers included. But a
   shaft goes into the parts that it joins and its barrel nut's shaft, a nut goes along its bolt's shaft
   with its washers and tool, and a part slides onto its dowel's shaft in the way that the dowel was driven.
2. The fasteners and washers in a leaflet's steps, at one item each, plus its declared spares, are exactly
   what's in the bag.
3. A leaflet adds every part and fastener once, and never fastens to something that isn't there yet. Each
   fastener goes into every part that it joins or receives, and each bolt lines up with and reaches its
   nut or barrel nut.
4. The code on a carton always gives the leaflet that its batch was released with, however the design
   changes afterward. Even a typing mistake takes a new revision, a new batch name and a new code.
5. Only an engineer or an admin releases a leaflet, and shoppers see nothing that hasn't been released.
6. A suggested order works, and a writer is told that no order works only when that's true, given the
   spaces below for tools and fasteners.
7. In a newly released leaflet, a name means one kind of hardware, or one tool. No point ends in the open,
   unless its bolt has a nut or a barrel nut, and a spanner has room beside its nut.
8. A design that can be built as it's written, with those spaces, can be released, unless it breaks rule 7.
9. The page gives each block's size and place, and each head's size. Each size and place on it is the
   one that was checked.
10. There's always an admin who isn't disabled, and a removed admin can do nothing that needs that role.
11. Two like bolts side by side, with level heads, don't block each other's `on_top` tool. The exception
    is an `approach` from the tips' end, which would take the tool through the furniture.

## Other rules

### Steps and spaces
- Each step adds one part, in one straight line, or one fastener. Sub-assemblies and parts that turn
  can't be described. Gravity, the floor and the shopper's hands aren't checked, so a part may be
  placed before anything holds it.
- The square around anything round has an even width, so an odd one is rounded up.
- A tool's space is a square on the fastener's axis, as wide as the widest of the tool, the fastener, its
  head and its washers. It starts behind the `head` point by the lengths of the tool, the fastener and its
  head together. A nut's starts further back by its washers, and by how far its bolt's tip is past its
  outer face. It ends at the `head` point, except that:
  - A tool that grips a nut goes on to the nut's inner face, and stops short of its washers.
  - An `on_top` tool stops at the top of any head, even a nut's cap. From there to the `head` point, the
    fastener needs room as wide as the widest of itself, its head and its washers. On its way in along the
    `approach`, only its shaft has to be clear there. But a nut needs the whole width on that way, and so
    does a fastener whose shaft, past its washers, is shorter than its head is high.
- A washer needs its own width all the way from the `head` point to its place. So one that's wider than
  the nut or washer behind it can be `fastener_blocked` by a lip that those would clear.
- A nut's hardware may have a head, as a cap that stands behind its outer face. The cap needn't lie on
  the bolt's shaft, and doesn't limit how far that sticks out.
- A bolt may have several nuts, and each is in the way of the next. Holding the bolt steady isn't checked.

### Reports
- For `sticks_out`, a fastener, a part or a nut counts even if no step adds it. A barrel nut's own tip
  isn't exempt, and nor is a dowel's.
- A report lists at most 10 obstructions for each step, and one deadlock.
- A suggestion keeps the writer's order, and only delays steps that have to wait. A fastener with no
  step goes in as soon as it can. It never changes a direction, and is never applied by itself.

### Releases and codes
- Any revision may be released, not just the newest, and an engineer may release their own.
- Releasing a batch again with the same revision gets 200 and the same code, even if a later build finds
  a problem in that revision. A new batch is judged by today's rules, and gets its leaflet as today's build
  works it out. So it may get 409, or a `tool_space` that differs from that of an earlier batch.
- The service makes each batch's code. Shoppers may type it in either case, with O for 0 and I or L for 1,
  but not in full-width letters. Spaces of any kind are skipped, and so are invisible formatting marks and
  every character that has Unicode's Dash property, such as a minus sign.
- The page's own words are in English, and it has no drawings. Names and notes may be in any language.

### Limits
- A title or a name has up to 120 characters, a note 500, an id 64, and a design's JSON 8 MiB. A block
  lies within 1 km of the origin and a head within 900 m. A tool or a fastener measures up to 10 m.
- The service is for one exporter, so all staff see every product.
- Products, revisions and releases are kept for good, and there's no quota.
- Logging in has a rate limit. After five wrong passwords for one name from one address, further tries
  from there wait or get 429. Checking, saving and fetching have none, so a flood of requests for the
  largest leaflet makes other shoppers wait a few seconds.
