# Notes

## Open questions
- **How is an admin who leaves shut out?** Here they can't be. No admin can change or disable another,
  even one that's added later by `ADMIN_NAME`, so they can go on releasing leaflets and adding staff.
  Until that's settled, give the role to as few as you can. Either admins could disable each other, or
  the `ADMIN_NAME` account could outrank them. A forgotten password can't be reset either.
- **May an admin release a leaflet?** The spec names only an engineer. Here an admin may too, since
  they could give themselves an engineer's account anyway.
- **Should the shopper's page say where each piece goes?** Here it has names, directions and notes,
  and only the JSON has positions and sizes. Two parts, tools or kinds of hardware may share a name,
  and then a shopper can't tell which one was checked for a step, and may use the long screw for the
  short one. The page could show sizes and positions, or a release could need different names.
- **How are nuts, washers and wide heads described?** Here a fastener is one plain shaft that goes
  into parts. A nut on a bolt is refused as an obstruction, so it can only be listed as a spare, or
  as a part that isn't counted in the bag. A head that stands out isn't in the way of later steps,
  unless the writer includes it in `head`, `length` and `diameter`.
- **Should a tool's space be round?** Here it's a square of one width, right down to the head. That
  never lets an obstruction through, but it refuses a part that's only in the square's corner, or a
  screw in a hole that's narrower than the tool's handle, and may call either a deadlock.
- **Should storage or requests be limited?** Here they aren't. Every revision stays in memory, so about
  45 of the largest fill a server of 512 MB, and then large saves and leaflets can get 503. A flood of
  requests for the largest leaflet makes other shoppers wait a few seconds. The alternatives are a
  quota or keeping revisions on disk, and a rate for each address.
- **Can a released leaflet be corrected?** Here it can't, even for a typing mistake, since a
  correction can't be told from a design change. Release the new revision under a new batch name,
  and print the new code.
- **Must the half-built piece stand up?** The spec asks only about obstructions, so gravity, the
  floor and the shopper's hands aren't checked. A part may be placed before anything holds it.
- **Are there sub-assemblies, or parts that turn as they go in?** Here each step adds one part, in
  one straight line, or one fastener. Two halves that are built apart can't be described.
- **How far must a fastener go into a part?** Here any overlap with its round shaft is enough, so it
  may go in by 1 mm, graze a part's side, or end with its head standing clear of the wood. Whether the
  joint is strong enough is left to the engineer. The alternative is a least depth for each hardware.
- **Is the service for one exporter?** Here it is, so all staff see every product.

## What must always hold
1. No published step moves a part or a tool through something that's already assembled.
2. The fasteners in a leaflet's steps, plus its declared spares, are exactly what's in the bag.
3. A leaflet adds every part and fastener once, and never fastens a part that isn't there yet. Each
   fastener goes into every part that it joins.
4. The code on a carton always gives the leaflet of the revision that its batch was released with,
   however the design changes afterward.
5. Only an engineer or an admin releases a leaflet, and shoppers see nothing that hasn't been released.
6. A suggested order works, and a writer is told that no order works only when that's true, given the
   spaces below for tools and fasteners.
7. A design that can be built as it's written, with those spaces, can be released.

## Other rules
- A tool needs a square space as wide as the tool or its fastener, whichever is wider, and as long as
  both together, behind the fastener's head. An odd width is rounded up to an even one.
- A fastener stays in the way of later steps, as a square that's rounded up in the same way. Its head
  is taken to be no wider than its `diameter`, and each one uses one item from the bag.
- A design gets 400, and isn't saved, if it has an unknown field, names something that it doesn't
  have, gives two pieces one id or repeats a step.
- A report lists at most 10 obstructions for each step, and one deadlock.
- A suggestion keeps the writer's order, and only delays steps that have to wait. A fastener with no
  step goes in as soon as it can. It never changes a direction, and is never applied by itself.
- Releasing a batch again with the same revision gets 200 and the same code, even if a later build
  finds a problem in that revision. Any revision may be released, not just the newest, and an engineer
  may release their own.
- The service makes each batch's code. Shoppers may type it in either case, with O for 0 and I or
  L for 1. Spaces and dashes of any kind are skipped, and so are invisible formatting marks.
- The page's own words are in English, and it has no drawings. Names and notes may be in any language.
- A title or a name has up to 120 characters, a note 500, an id 64, and a design's JSON 8 MiB. A block
  lies within 1 km of the origin and a head within 900 m. A tool or a fastener measures up to 10 m.
- Products, revisions and releases are kept for good. A disabled account stays disabled and keeps its
  name, and an admin can't change or disable another admin.
