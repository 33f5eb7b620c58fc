# Assembly leaflets that work

An HTTP service that builds a piece of furniture step by step, to check that each part slides into
place, each screw can be reached and the hardware bag adds up. Writers save designs and get a report
with a workable order. An engineer releases a leaflet for each production batch, and shoppers get it
by the code on their carton.

## Running it

    stet build
    ADMIN_NAME=admin ADMIN_PASSWORD='a long password' tmp/main

It listens on `HOST` and `PORT` (127.0.0.1:8080), and keeps its data in `DATA` (data/). `ADMIN_NAME`
adds an admin once, so a restart doesn't bring back one who was removed. In another shell, with curl
and jq:

    URL=http://127.0.0.1:8080
    TOKEN=$(curl -s $URL/login --json '{"name":"admin","password":"a long password"}' | jq -r .token)
    api() { curl -s -H "Authorization: Bearer $TOKEN" "$@"; }

    # With the seat on too soon, a bolt can't be reached. The report suggests a better order.
    jq '.steps |= .[:4] + [.[5], .[4]] + .[6:]' examples/bench.json | api $URL/checks --json @- | jq

    api $URL/products --json '{"id":"bench","name":"Garden bench"}'
    api $URL/products/bench/revisions --json @examples/bench.json
    CODE=$(api -X PUT $URL/products/bench/batches/lot-1 --json '{"revision":1}' | jq -r .carton_code)
    curl -s $URL/leaflets/$CODE    # or open $URL in a browser, and type the code

## Describing a design

[examples/bench.json](examples/bench.json) is a whole one. Lengths are whole millimetres. Seen from
the front, x runs `right` (or `left`), y runs `backward` (or `forward`) and z runs `up` (or `down`).
Things that only touch aren't in each other's way. Ids have lower-case letters, digits, `-` and `_`.

| Field | What it has |
|-|-|
| `title` | The leaflet's heading |
| `parts` | By id, up to 500: a `name`, up to 16 `blocks` where it ends up, and the `direction` in which it slides there from far away |
| `fasteners` | By id, up to 2,000: its `hardware` and `tool`, up to 8 parts that it `joins`, where its `head` ends up, and the `direction` in which it's driven. If the tool comes in another way, that's its `approach` |
| `tools` | By id, up to 100: a `name`, a `length`, the `width` that it sweeps as it turns, and optionally `on_top` |
| `bag` | By id, up to 200: a `name`, `length` and `diameter`, the `count` that's packed, and how many of those are `spares` |
| `steps` | The ids of the parts and fasteners, in order. Leave it out to have an order suggested |

A part or a fastener may also have a `note` for the shopper.

### Heads, washers, nuts and dowels

These fields are optional. Each head, washer and nut fills the square around it, and stays in the way
of later steps. NOTES.md says how much room the tool needs.

| Field | What it means |
|-|-|
| `head_height` and `head_diameter`, in the bag | A head that stands behind the fastener's `head` point |
| `washers` | Up to 4 ids from the bag, which may repeat. They go in with the fastener, and lie in order from `head` onward, or ahead of a nut. A washer's `length` is its thickness, and each uses one item. It can't go into anything, even a joined part |
| `barrel_nut` | The fastener that this bolt's shaft goes into, which goes in first. Their axes have to cross at a right angle, strictly between the ends of each shaft |
| `onto`, in place of `joins` | Makes this a nut on that bolt, which goes in first. Its `head` is its outer face. It and its washers have to lie wholly on the bolt's shaft, which is no obstacle to them or the tool |
| `receives` | Up to 8 parts that slide onto this dowel later. It has to go into each, and its shaft is no obstacle to one that slides in the `direction` in which it was driven |

    "nut": {
      "hardware": "m6-nut", "tool": "spanner", "onto": "brace-bolt", "washers": ["washer"],
      "head": {"x": 550, "y": 247, "z": 370}, "direction": "forward"
    }

A design gets 400, which names the field, for any of these:
- One head size without the other (the missing one is named), or a washer that has a head.
- A washer or a nut that's no wider than the shaft it's on (`washers`, or the nut's `hardware`).
- An `onto` or a `barrel_nut` that names anything but another fastener that isn't a nut.
- A second bolt with the same `barrel_nut`.
- A nut with `joins`, `receives` or `barrel_nut`, or a `direction` that isn't opposite to its bolt's.
- A part that a fastener both joins and `receives`, or receives twice.

### Tools that work on top of the head

Give a tool `"on_top": true` if it sits on top of the head, like a hex key or a screwdriver. Its space
then stops at the top of the head, so it swings clear of whatever stands no higher, such as the next
bolt's head. So when two bolts block each other's key, use this, and keep their head sizes.

    "hex-key": {"name": "4 mm hex key", "length": 30, "width": 140, "on_top": true}

Leave it out, or make it `false`, for a tool that grips the sides, like a spanner. That needs its whole
width beside a head, and beside a nut as far as the nut's inner face. So a nut in a tight pocket needs a
tool that's `on_top`. Any other value gets 400, even `null`. It changes nothing for a bolt or a screw
that has no head sizes.

The fastener still needs room under the tool for its own head, shaft and washers. If it has an
`approach` from the side, its tip needs a clear way in too, so put in the farther of two bolts first.
What's in the way there gives `fastener_blocked`.

### Reports

A report has `can_release` and a list of `problems`, each with a `message` and one of these kinds:
`part_blocked`, `tool_blocked`, `fastener_blocked` (it, its head or a washer would hit something that
it may not go into), `too_early` (a part that it joins, its barrel nut or its bolt isn't in place),
`misses` (it doesn't reach one of those, or a part that it receives), `sticks_out`, `left_out`,
`bag_mismatch` and `same_name`. If the order is at fault, it also has `suggested_steps`, or else a
`deadlock` that names pieces which block each other in any order.

`sticks_out` is for a fastener whose point ends in the open. The middle of its tip has to end inside a
part, any part, or on its surface. Nuts are exempt, and so is a bolt that has a nut or a `barrel_nut`.
The problem has no `step` or `other`. The check has two limits: a point inside a hollow part is reported
too, and an exempt bolt may stick out by any length.

`same_name` is for kinds of hardware whose names match, and for tools whose names do, whether or not a
step uses them. The id that sorts first, byte by byte, is `other`, and each of the rest is the `subject`
of one problem. Parts may share a name, and a tool may share one with hardware. Two names match if
they're equal after these changes, and no others:
- Case is folded by Unicode's full, default rules, so "Đ" matches "đ", and "ß" matches "SS".
- Accents are put in one canonical form, so "í" matches "i" with a combining acute, but not "i" or "ì".
- White space at either end is dropped, and each run of it inside becomes one space. That's any of
  Unicode's White_Space, such as a tab or a no-break space, but not a zero-width space.

## The shopper's page

Each row of the bag gives a size, as diameter × length, and any head's as diameter × height, like
"6 × 70 mm, head 13 × 4 mm". A part's step gives the size of the box around it (x × y × z), and where
that box's left, front, bottom corner ends up. If a part has several blocks, its step also lists each
one's size and corner, in the design's order, so the shopper can tell which way up it goes. The page
then explains that list once.

A fastener's step gives where its `head` point ends up. Places are measured from the *starting corner*,
which is the corner of the first step's part, and read like "40 mm right, 180 mm back, 340 mm up". Zeros
are left out. A step names its washers in order. A bolt's gives its barrel nut's step number, a nut's
gives its bolt's, and a part's gives those of its dowels.

The leaflet's JSON keeps the design's own coordinates. A fastener's `blocks` has its shaft, or the nut
itself. Where they apply, its `fastening` has the block of its `head`, its `barrel_nut`, `onto` and
`receives`, and `washers`, each with its `hardware`, the `block` where it ends up and its `path` there.
For an `on_top` tool, its `tool_space` stops at the top of that head. Any other tool's goes on to a
nut's inner face.

## Routes

Each role may do all that those above it may. Errors look like `{"error":…,"message":…,"field":…}`.

| Who | Route | What it does |
|-|-|-|
| Anyone | `GET /?code=…` | The leaflet as a page, or a form that asks for the code |
| | `GET /leaflets/:code` | The leaflet as JSON |
| | `POST /login` | `{name, password}` gives a bearer `token` |
| | `GET /healthz` | Says that the server is up |
| `writer` | `POST /logout`, `POST /password` | The second takes `{old_password, new_password}` |
| | `POST /checks` | Reports on a design, and saves nothing |
| | `POST /products`, `GET /products` | Adds `{id, name}`, or lists them |
| | `POST /products/:product/revisions` | Saves a design, even with problems, and gives its `revision` and `report` |
| | `GET /products/:product/revisions` | Lists them, newest first. Add `/:revision` for one, and `/:revision/report` for its report |
| | `GET /products/:product/batches` | Lists the released batches and their codes |
| `engineer` | `PUT /products/:product/batches/:batch` | Releases `{revision}`, and gives the `carton_code`. It's 409 if the revision has problems, or the batch has another |
| `admin` | `POST /staff`, `GET /staff` | Adds `{name, password, role}`, or lists them |
| | `PUT /staff/:id/role`, `DELETE /staff/:id` | Sets `{role}`, or disables the account. It may be another admin's, but one's own gets 403 |

Lists of products, revisions and batches take `?limit=`, and `?from=` with the last page's `next`.

## How sure it is

**Proved,** for every design:
- A design is approved exactly when all of these hold, with its steps as they're written:
  - No part, tool space or washer meets an earlier part, fastener, head or washer on its way in. Nor
    does the room that a fastener needs under an `on_top` tool. There are two exceptions: a nut's step
    ignores its bolt's shaft, and a part may slide onto its dowel's shaft in the direction in which
    the dowel was driven.
  - A fastener goes into each part that it joins or receives, and crosses its barrel nut's axis. A nut
    lies on its bolt. What it joins, its barrel nut and its bolt are in place first, and it's driven
    into nothing else.
  - The middle of each fastener's tip ends in or on a part, unless it's a nut, or a bolt that has a nut
    or a barrel nut. In the leaflet, a step then puts that nut or barrel nut on its shaft.
  - For each kind of hardware, the steps' fasteners and washers plus the spares equal the count in the
    bag, and no step uses hardware that isn't in the bag.
  - The steps add every part and fastener once.
  - No two kinds of hardware have matching names, and no two tools do. So the name in a step leads to
    the one that was checked. Which names match is only tested. Look-alike letters don't match.
- Its leaflet has the writer's title, bag, order, names, notes, blocks and directions. A fastener's
  shaft, head, washers and tool space are the ones that the writer's points and sizes call for.
- A fastener, its washers and its tool meet nothing as they're brought to the hole, or at any depth as
  it's driven, even with an `on_top` tool. But its shaft goes into what it joins and its barrel nut's
  shaft, and a nut's step ignores its bolt's shaft.
- A tool that isn't `on_top` has room beside the head and the whole of the nut that it grips, on its way
  in and at any depth. That too ignores the nut's own bolt's shaft.
- Two like bolts with level heads, driven the same way, don't block each other's `on_top` tool, unless
  that comes from their tips' end. This is about the tool alone. A bolt that's brought in from the
  side can still be blocked by the other's head.
- In the writer's own points and sizes, a leaflet's bolts cross their barrel nuts at a right angle,
  inside both shafts. Each nut faces its bolt on the same axis, and every nut and washer lies wholly
  on its shaft. Each dowel enters every part that it receives, and goes in before it.
- The numbers that are worked out for a step are the writer's own: the size and corner of the smallest
  box around a part, those of each of its blocks, or a fastener's head, measured from the first step's
  corner. That step is always a part. Putting those numbers and the bag's sizes on the page is only
  tested.
- A report's `can_release` agrees with that approval, and it lists a problem whenever that's false.
- A report has `suggested_steps` or a `deadlock` exactly when the writer's order doesn't work. The
  suggestion has every piece once, with no obstruction and no early fastener. There's a deadlock only
  if no order works, with the directions that the writer chose.
- Approving and reporting end, and don't panic. They refuse a design as invalid exactly when it names
  something that it doesn't have, gives two pieces one id, repeats a step, has a fastener with neither
  `joins` nor `onto`, or is in the list of 400s above. A part that's received twice is refused earlier,
  as the JSON is read.

Those proofs are about the spaces that NOTES.md describes, which leave some things out:
- An `on_top` tool is taken at the writer's word, so it's given no room beside a head or a nut.
- Hardware with no head sizes is taken to have no head, so a later part may slide through the real one.
- A tool, a fastener, a head or a washer is taken to fill the square around it. So a design can be
  refused, or called a deadlock, although a round tool would fit.
- Only the middle of a tip is checked, so the side of a shaft may break out of a part.
- Any overlap with a fastener's round shaft counts as going in, however shallow. Whether it's tight,
  or holds, isn't checked.

**Proved,** for every route that saves:
- A saved leaflet is its own revision's, and meets the rules for approval above: nothing is in the way,
  each fastener reaches what it should, the bag adds up, and every piece is added once.
- A saved revision, release or leaflet is never changed or removed, and every release has a leaflet.
  So a code that leads to a leaflet always leads to that same one.
- Only an engineer or an admin adds a release.
- A new release's revision has no matching names among its hardware, or among its tools, and no
  point that ends in the open. Its code leads to a leaflet that meets today's rules, such as room for a
  spanner. All that holds even if an earlier build released that revision for another batch.

**Proved,** of the functions that the routes call, for each call that doesn't panic:
- A release records the product, batch and revision that were asked for, under the code that it
  returns. Once its revision is approved, a batch gets a new code exactly when it has none yet.
- Looking up a code finds something exactly when it was given out, and then that's its own release's
  batch, revision and leaflet.
- The JSON, the page and the refusals that a shopper gets are the same whatever drafts and products
  there are. That says nothing of how long they take.
- Permission to disable an account or change its role is given exactly when the caller is, at that
  moment, an admin who isn't disabled, and the account isn't theirs. That the routes ask for it, so
  that there's always an admin left, is only tested.

The proofs take the word of Stet's store and server libraries, and suppose that memory and time don't
run out. They cover data that starts empty, and don't check again what an earlier build saved. A
revision's report always uses today's rules, so read it to check a leaflet that was released before.

**Checked each time, as it runs:**
- A batch is released, and a leaflet saved, only under the revision that was approved. The release
  compares the two designs, and would get 500 and save nothing if they differed. It's proved that no
  route can save another design's leaflet by going round that.
- The store refuses a second release of one batch.

**Only tested:**
- Reading a design's JSON, which field a 400 names, and which way each direction's name points for a
  part.
- Each problem's kind, step, pieces and message, which pieces a deadlock names, and that a suggestion
  keeps as much of the writer's order as NOTES.md says.
- That new codes are random, and that a printed one reads back as itself, typed as NOTES.md allows.
- Writing a leaflet or a release as JSON, and the page's words, with its washers and step numbers.
  Generated parts and hardware are read back from the page, with every block and head.
- That the routes pass the right values to the proved functions, and send their answers. The server
  is compared with a plain list of revisions and cartons, and tried with a draft and without it.
- Who may call each route, and releases that race, meet a crash or meet a change of role.
- That a removed admin is shut out, even in a write that's under way or after a restart, and that of
  two who remove each other at once, one stays. Changes among admins are compared with a plain model.
- That an earlier build's data keeps its codes and leaflets, and that its pages gain sizes, places,
  blocks and head sizes. The JSON from four earlier builds stays the same, byte for byte, and so does
  the rest of the page from two of them.
- That the routes take the largest design. Timed by hand, each takes under a second.
