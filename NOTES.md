# Notes

## Open questions
None.

## What must always hold
1. No published step moves anything through what's already assembled, heads and washers included. But a
   shaft goes into the parts that it joins and its barrel nut, a nut goes along its bolt's shaft with its
   washers and tool, and a part slides onto its dowel's shaft in the way that the dowel was driven.
2. The fasteners and washers in a leaflet's steps, plus its declared spares, are exactly what's in the bag.
3. A leaflet adds every part and fastener once, and never fastens to something that isn't there yet. Each
   fastener goes into every part that it joins or receives, and each bolt lines up with and reaches its
   nut or barrel nut.
4. The code on a carton always gives the leaflet of the revision that its batch was released with,
   however the design changes afterward.
5. Only an engineer or an admin releases a leaflet, and shoppers see nothing that hasn't been released.
6. A suggested order works, and a writer is told that no order works only when that's true, given the
   spaces below for tools and fasteners.
7. A design that can be built as it's written, with those spaces, can be released, unless a point ends
   in the open, or two kinds of hardware or two tools share a name.
8. In a newly released leaflet, a name means one kind of hardware, or one tool.
9. The page gives each block's size and place, and each head's size. Each size and place on it is the
   one that was checked.
10. There's always an admin who isn't disabled, and a removed admin can do nothing that needs that role.
11. Two like bolts side by side, with level heads, don't block each other's `on_top` tool. The exception
    is an `approach` from the tips' end, which would take the tool through the furniture.
12. In a newly released leaflet, no point ends in the open, unless its bolt has a nut or a barrel nut,
    and a spanner has room beside its nut.

## Other rules
- Each step adds one part, in one straight line, or one fastener. Sub-assemblies and parts that turn
  can't be described. Gravity, the floor and the shopper's hands aren't checked, so a part may be
  placed before anything holds it.
- A tool needs a square space behind the fastener's `head` point, as wide as the widest of the tool, the
  fastener, its head and its washers. It's as long as the tool, the fastener and its head together. A
  nut's is longer by its washers, and by how far its bolt's tip is past its outer face. An odd width is
  rounded up to an even one.
- Unless a nut's tool is `on_top`, that space also goes on past the `head` point to the nut's inner face,
  and stops short of its washers.
- An `on_top` tool's space stops at the top of the head, if the hardware has one, even a nut's cap. Its
  far end, width and `approach` are the same.
- From there to the `head` point, the fastener still needs room as wide as the widest of itself, its
  head and its washers. Its tip starts at the `head` point, so that much of its shaft needs a clear way
  in along the `approach`, even from the side. A nut needs the whole width on that way in, and so does a
  fastener whose shaft, past its washers, is shorter than its head is high. What's in the way gives
  `fastener_blocked`.
- A washer needs its own width all the way from the `head` point to its place. So one that's wider than
  the nut or washer behind it can be `fastener_blocked` by a lip that those would clear.
- A bolt may go into its barrel nut's shaft, but not its head or washers.
- A nut's hardware may have a head, as a cap that stands behind its outer face. The cap needn't lie on
  the bolt's shaft, and doesn't limit how far that sticks out.
- A fastener, its head and its washers stay in the way of later steps, each as a square that's rounded
  up in the same way. Each fastener and washer uses one item from the bag. Hardware with no head sizes
  is taken to have no head that stands out.
- A bolt may have several nuts, and each is in the way of the next. Holding the bolt steady isn't checked.
- How far a fastener goes into a part is the engineer's business. It may go in by 1 mm, graze a part's
  side, or end with its head standing clear of the wood.
- For `sticks_out`, a fastener, a part or a nut counts even if no step adds it. A barrel nut's own tip
  isn't exempt, and nor is a dowel's.
- Kinds of hardware that share a name get `same_name`, and so do tools, whether or not a step uses
  them. Case, extra spaces and how an accent is encoded don't tell names apart. Parts may share a
  name, and a tool may share one with hardware.
- A design gets 400, and isn't saved, if it has an unknown field, names something that it doesn't
  have, gives two pieces one id or repeats a step. So does hardware with one head size, even if no step
  uses it, and a nut with an empty `joins` or `receives`. A nut's washers have to be wider than its
  bolt, but not than the nut.
- A report lists at most 10 obstructions for each step, and one deadlock.
- A suggestion keeps the writer's order, and only delays steps that have to wait. A fastener with no
  step goes in as soon as it can. It never changes a direction, and is never applied by itself.
- Releasing a batch again with the same revision gets 200 and the same code, even if a later build
  finds a problem in that revision. A new batch of such a revision gets 409. Any revision may be
  released, not just the newest, and an engineer may release their own.
- A new batch gets its leaflet as today's build works it out. So its `tool_space` may differ from that of
  an earlier batch of the same revision, which keeps its own.
- A released leaflet isn't corrected, even for a typing mistake. Release a new revision under a new
  batch name, and print the new code.
- The service makes each batch's code. Shoppers may type it in either case, with O for 0 and I or
  L for 1. Spaces of any kind are skipped, and so are invisible formatting marks and every character
  that has Unicode's Dash property, such as a minus sign.
- The page's own words are in English, and it has no drawings. Names and notes may be in any language.
- The page gives each size in the bag, and where each piece and block ends up. Places are measured from
  the left, front, bottom corner of the box around the first step's part. Earlier releases' pages do too.
- The page lists a nut's washers as the design does, from the nut onward, so the last goes on first.
- A title or a name has up to 120 characters, a note 500, an id 64, and a design's JSON 8 MiB. A block
  lies within 1 km of the origin and a head within 900 m. A tool or a fastener measures up to 10 m.
- The service is for one exporter, so all staff see every product.
- Products, revisions and releases are kept for good, and there's no quota or rate limit. Every
  revision stays in memory, so about 45 of the largest fill a server of 512 MB, and then large saves and
  leaflets can get 503. A flood of requests for the largest leaflet makes other shoppers wait a few seconds.
- An admin may disable any other account or change its role, even the first admin's, but gets 403 for
  their own. That applies from the account's next request, and a write of theirs that's under way is
  refused too. What they released stays. If two admins remove each other at once, only one succeeds.
- Accounts that a removed admin added stay as they are, with the passwords that admin gave them until
  their owners change those.
- A disabled account stays disabled and keeps its name. A forgotten password can't be reset.
