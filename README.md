# Assembly leaflets that work

This HTTP service catches impossible assembly instructions before they're packed with the furniture. It
builds a design step by step, and checks that each part slides into place, each screw can be reached and
the hardware bag adds up. Writers save designs, and get a report that suggests a workable order. An
engineer releases a leaflet for each production batch, and shoppers get it by the code on their carton.

[NOTES.md](NOTES.md) has the rules that must always hold, and [AGENTS.md](AGENTS.md) is a map of the code.

## Running it

Build the service and start it, from this folder:

    stet build
    ADMIN_NAME=admin ADMIN_PASSWORD='a long password' tmp/main

Then check a design, release it and fetch its leaflet. Run this from the same folder in another shell,
which needs curl and jq:

    URL=http://127.0.0.1:8080
    TOKEN=$(curl -s $URL/login --json '{"name":"admin","password":"a long password"}' | jq -r .token)
    api() { curl -s -H "Authorization: Bearer $TOKEN" "$@"; }

    # With the seat on too soon, a bolt can't be reached. The report suggests a better order.
    jq '.steps |= .[:4] + [.[5], .[4]] + .[6:]' examples/bench.json | api $URL/checks --json @- | jq

    api $URL/products --json '{"id":"bench","name":"Garden bench"}'
    api $URL/products/bench/revisions --json @examples/bench.json
    CODE=$(api -X PUT $URL/products/bench/batches/lot-1 --json '{"revision":1}' | jq -r .carton_code)
    curl -s $URL/leaflets/$CODE    # or open $URL in a browser, and type the code

### Settings

The service reads these environment variables.

| Variable | What it does |
|-|-|
| `HOST`, `PORT` | They say where it listens, which is 127.0.0.1:8080 by default. |
| `DATA` | It names the folder for the data, which is data/ by default. |
| `ADMIN_NAME`, `ADMIN_PASSWORD` | They add an admin once, so a restart doesn't bring back one who was removed. |
| `STET_MEMORY` | It limits the service's memory, as in `STET_MEMORY=2G`. By default the limit is the container's, or else all of the machine's memory. |
| `STET_BEHIND_PROXY` | It says that a proxy is in front. Use `https` for one proxy that browsers reach by HTTPS, `http` if they use plain HTTP, and `https,2` for two. |

**Set `STET_MEMORY` if the service shares its machine, and raise it as revisions pile up.** Every revision
stays in memory for good, so about 40 of the largest designs fill 512 MB. Once memory is full, large saves
are refused, and a large leaflet that's already released can get 503. A restart doesn't help, since it
loads the same revisions. Restart it with a higher limit, on a larger machine or container if need be.

**Set `STET_BEHIND_PROXY` whenever callers come through a proxy or a load balancer.** Wrong passwords are
limited for each address, and without this setting every caller has the proxy's. A stranger's guesses can
then keep the admin from logging in, with 429 even for the right password. The proxy has to add the
caller's address to `X-Forwarded-For`, and to be on the same machine or at a private address.
`stet doc http.Config -v` covers other setups, under `proxies`.

## Describing a design

[examples/bench.json](examples/bench.json) is a whole one. Lengths are whole millimetres. Seen from
the front, x runs `right` (or `left`), y runs `backward` (or `forward`) and z runs `up` (or `down`).
Things that only touch aren't in each other's way. Ids have lower-case letters, digits, `-` and `_`.

| Field | What it has |
|-|-|
| `title` | The leaflet's heading |
| `parts` | By id, up to 500: a `name`, up to 16 `blocks` where it ends up, and the `direction` in which it slides there from far away |
| `fasteners` | By id, up to 2,000: its `hardware` and `tool`, up to 8 parts that it `joins`, where its `head` ends up, and the `direction` in which it's driven. If the tool comes in another way, that's its `approach` |
| `tools` | By id, up to 100: a `name`, a `length`, the `width` that it sweeps as it turns, and optionally `on_top` |
| `bag` | By id, up to 200: a `name`, `length` and `diameter`, the `count` that's packed, and how many of those are `spares` |
| `steps` | The ids of the parts and fasteners, in order. Leave it out to have an order suggested |

A part or a fastener may also have a `note` for the shopper.

### Heads, washers, nuts and dowels

These fields are optional. Each head, washer and nut fills the square around it, and stays in the way
of later steps. NOTES.md says how much room the tool needs.

| Field | What it means |
|-|-|
| `head_height` and `head_diameter`, in the bag | A head that stands behind the fastener's `head` point |
| `washers` | Up to 4 ids from the bag, which may repeat. They go in with the fastener, and lie in order from `head` onward, or ahead of a nut. A washer's `length` is its thickness, and each uses one item. It can't go into anything, even a joined part |
| `barrel_nut` | The fastener that this bolt's shaft goes into, which goes in first. Their axes have to cross at a right angle, strictly between the ends of each shaft |
| `onto`, in place of `joins` | Makes this a nut on that bolt, which goes in first. Its `head` is its outer face. It and its washers have to lie wholly on the bolt's shaft, which is no obstacle to them or the tool |
| `receives` | Up to 8 parts that slide onto this dowel later. It has to go into each, and its shaft is no obstacle to one that slides in the `direction` in which it was driven |

    "nut": {
      "hardware": "m6-nut", "tool": "spanner", "onto": "brace-bolt", "washers": ["washer"],
      "head": {"x": 550, "y": 247, "z": 370}, "direction": "forward"
    }

### Tools that work on top of the head

Give a tool `"on_top": true` if it sits on top of the head, like a hex key or a screwdriver. Its space
then stops at the top of the head, so it swings clear of whatever stands no higher, such as the next
bolt's head. So when two bolts block each other's key, use this, and keep their head sizes.

    "hex-key": {"name": "4 mm hex key", "length": 30, "width": 140, "on_top": true}

Leave it out, or make it `false`, for a tool that grips the sides, like a spanner. That needs its whole
width beside a head, and beside a nut as far as the nut's inner face. So a nut in a tight pocket needs a
tool that's `on_top`. Any other value gets 400, even `null`. It changes nothing for a bolt or a screw
that has no head sizes.

The fastener still needs room under the tool for its own head, shaft and washers. If it has an
`approach` from the side, its tip needs a clear way in too, so put in the farther of two bolts first.
What's in the way there gives `fastener_blocked`.

### Designs that are refused

A design gets 400 and isn't saved if it has an unknown field, or a value that's outside its limits, such
as a part that a dowel `receives` twice. It's also refused, as invalid, in each of these cases. The error
names the field.
- It names something that it doesn't have, gives two pieces one id, or repeats a step.
- A fastener has neither `joins` nor `onto`.
- Hardware has one head size without the other, even if no step uses it. The missing one is named.
- A washer has a head.
- A washer or a nut is no wider than the shaft it's on (`washers`, or the nut's `hardware`). A nut's
  washer needn't be wider than the nut.
- An `onto` or a `barrel_nut` names anything but another fastener that isn't a nut.
- A second bolt has the same `barrel_nut`.
- A nut has `joins` or `receives`, even an empty one, or a `barrel_nut`, or a `direction` that isn't
  opposite to its bolt's.
- A fastener both joins and `receives` a part.

### Reports

A report has `can_release` and a list of `problems`, each with a `message` and one of these kinds:
`part_blocked`, `tool_blocked`, `fastener_blocked` (it, its head or a washer would hit something that
it may not go into), `too_early` (a part that it joins, its barrel nut or its bolt isn't in place),
`misses` (it doesn't reach one of those, or a part that it receives), `sticks_out`, `left_out`,
`bag_mismatch` and `same_name`. If the order is at fault, it also has `suggested_steps`, or else a
`deadlock` that names pieces which block each other in any order.

`sticks_out` is for a fastener whose point ends in the open. The middle of its tip has to end inside a
part, any part, or on its surface. Nuts are exempt, and so is a bolt that has a nut or a `barrel_nut`.
The problem has no `step` or `other`. The check has two limits: a point inside a hollow part is reported
too, and an exempt bolt may stick out by any length.

`same_name` is for kinds of hardware whose names match, and for tools whose names do, whether or not a
step uses them. The id that sorts first, byte by byte, is `other`, and each of the rest is the `subject`
of one problem. Parts may share a name, and a tool may share one with hardware. Two names match if
they're equal after these changes, and no others:
- Case is folded by Unicode's full, default rules, so "Đ" matches "đ", and "ß" matches "SS".
- Accents are put in one canonical form, so "í" matches "i" with a combining acute, but not "i" or "ì".
- White space at either end is dropped, and each run of it inside becomes one space. That's any of
  Unicode's White_Space, such as a tab or a no-break space, but not a zero-width space.

## The shopper's page

Each row of the bag gives a size, as diameter × length, and any head's as diameter × height, like
"6 × 70 mm, head 13 × 4 mm". A part's step gives the size of the box around it (x × y × z), and where
that box's left, front, bottom corner ends up. If a part has several blocks, its step also lists each
one's size and corner, in the design's order, so the shopper can tell which way up it goes. The page
then explains that list once.

A fastener's step gives where its `head` point ends up. Places are measured from the *starting corner*,
which is the corner of the first step's part, and read like "40 mm right, 180 mm back, 340 mm up". Zeros
are left out. A step names its washers in the design's order, so the last of a nut's goes on first. A
bolt's step gives its barrel nut's step number, a nut's gives its bolt's, and a part's gives those of its
dowels. Leaflets that an earlier build released get the same kind of page.

The leaflet's JSON keeps the design's own coordinates. A fastener's `blocks` has its shaft, or the nut
itself. Where they apply, its `fastening` has the block of its `head`, its `barrel_nut`, `onto` and
`receives`, and `washers`, each with its `hardware`, the `block` where it ends up and its `path` there.
For an `on_top` tool, its `tool_space` stops at the top of that head. Any other tool's goes on to a
nut's inner face.

## Routes

Each role may do all that those above it may. Errors look like `{"error":…,"message":…,"field":…}`.

| Who | Route | What it does |
|-|-|-|
| Anyone | `GET /?code=…` | The leaflet as a page, or a form that asks for the code |
| | `GET /leaflets/:code` | The leaflet as JSON |
| | `POST /login` | `{name, password}` gives a bearer `token` |
| | `GET /healthz` | Says that the server is up |
| `writer` | `POST /logout`, `POST /password` | The second takes `{old_password, new_password}` |
| | `POST /checks` | Reports on a design, and saves nothing |
| | `POST /products`, `GET /products` | Adds `{id, name}`, or lists them |
| | `POST /products/:product/revisions` | Saves a design, even with problems, and gives its `revision` and `report` |
| | `GET /products/:product/revisions` | Lists them, newest first. Add `/:revision` for one, and `/:revision/report` for its report |
| | `GET /products/:product/batches` | Lists the released batches and their codes |
| `engineer` | `PUT /products/:product/batches/:batch` | Releases `{revision}`, and gives the `carton_code`. It's 409 if the revision has problems, or the batch has another |
| `admin` | `POST /staff`, `GET /staff` | Adds `{name, password, role}`, or lists them |
| | `PUT /staff/:id/role`, `DELETE /staff/:id` | Sets `{role}`, or disables the account. It may be another admin's, even the first one's, but one's own gets 403 |

Lists of products, revisions and batches take `?limit=`, and `?from=` with the last page's `next`.

A change to an account applies from its next request, and a removed admin's write that's under way is
refused too. If two admins remove each other at once, only one succeeds. What they released stays, and so
do the accounts that they added, with the passwords that they gave until the owners change those. A
disabled account stays disabled and keeps its name, and a forgotten password can't be reset.

## What's proved, and what's only tested

A proof covers every possible design, and a test covers only the examples that it tries. `stet prove`
checks the proofs, and `stet test --scripts` runs the tests. In short, these things are proved:

- **A leaflet can be followed.** No step moves a part, a fastener or a tool through what's already there,
  except where it's meant to go in. Each fastener reaches what it holds, and the bag adds up.
- **A report's verdict is right.** A design that meets the rules is approved, a suggested order works,
  and a writer is told that no order works only when that's so.
- **A carton keeps its leaflet.** Its code always leads to the leaflet that its batch was released with,
  and only an engineer or an admin can release one. Drafts make no difference to what a shopper gets.

Reading a design's JSON, the details of each problem, the words on the page and who may call each route
are only tested. So is data that an earlier build saved.

### What the proofs leave out

The proofs are about the blocks that the writer gives, and the spaces that NOTES.md describes. So an
engineer still has to judge these things:
- Any overlap with a fastener's round shaft counts as going in. It may go in by 1 mm, graze a part's
  side, or end with its head clear of the wood. Whether it's tight, or holds, isn't checked.
- Only the middle of a tip is checked, so the side of a shaft may break out of a part.
- Hardware with no head sizes is taken to have no head, so a later part may slide through the real one.
- An `on_top` tool is taken at the writer's word, so it's given no room beside a head or a nut.
- A tool, a fastener, a head or a washer is taken to fill the square around it. So a design can be
  refused, or called a deadlock, although a round tool would fit.
- Names that only look alike, such as those with Đ and Ð, aren't taken to match.

The proofs also take the word of Stet's store and server libraries, and suppose that memory and time don't
run out. They cover data that starts empty, and don't check again what an earlier build saved. A
revision's report always uses today's rules, so read it to check a leaflet that was released before.

### What's proved, in full

A design is approved exactly when all of these hold, with its steps as they're written:
- No part, tool space or washer meets an earlier part, fastener, head or washer on its way in. Nor does
  the room that a fastener needs under an `on_top` tool. But a nut's step ignores its bolt's shaft, and a
  part may slide onto its dowel's shaft in the direction in which the dowel was driven.
- A fastener goes into each part that it joins or receives, and crosses its barrel nut's axis. A nut lies
  on its bolt. What it joins, its barrel nut and its bolt are in place first, and it's driven into nothing
  else.
- The middle of each tip ends in or on a part, except for a nut, or a bolt that has a nut or a barrel nut.
- The steps add every part and fastener once, and their hardware plus the spares is just what's in the bag.
- No two kinds of hardware have matching names, and no two tools do.

An approved leaflet has the writer's own title, bag, order, names, notes and directions, and the blocks
that the writer's points and sizes call for. These follow from that:
- A fastener, its washers and its tool meet nothing as they're brought to the hole, or at any depth as
  it's driven. A tool that isn't `on_top` also has room beside the head and the whole of the nut that it
  grips. But a shaft goes into what it joins and its barrel nut's shaft, and a nut's step ignores its
  bolt's shaft.
- Bolts cross their barrel nuts at a right angle, inside both shafts. Each nut faces its bolt on the same
  axis, and every nut and washer lies wholly on its shaft. Each dowel goes in before the parts that it
  receives. If a point doesn't end in a part, a step puts a nut or a barrel nut on its shaft.
- The name in a step leads to the hardware or the tool that was checked.
- The first step is a part. The size and place that are worked out for each part and block are the
  writer's own, measured from that part's corner, and so is the place of each fastener's head.

Of reports, these are proved:
- `can_release` agrees with approval, and a report lists a problem whenever that's false.
- There's a suggestion or a deadlock exactly when the writer's order doesn't work. A suggestion has every
  piece once, with no obstruction and no early fastener. There's a deadlock only if no order works, with
  the directions that the writer chose.
- Two like bolts with level heads, driven the same way, don't block each other's `on_top` tool, unless
  that comes from their tips' end. A bolt that's brought in from the side can still be blocked itself.
- Approving and reporting end, and don't panic. They refuse a design as invalid in exactly the cases in
  the list under "Designs that are refused".

Every route that saves is proved to keep these rules:
- A saved leaflet is its own revision's. Nothing in it is in the way, each fastener reaches what it
  should, the bag adds up, and every piece is added once.
- No revision, release or leaflet is ever changed or removed, and every release has a leaflet.
- Only an engineer or an admin adds a release.
- A new release meets all of today's rules, such as those on names, points and spanners, even if an
  earlier build released its revision for another batch.

These are proved of the functions that the routes call, for each call that doesn't panic:
- A release records the product, batch and revision that were asked for, under the code that it returns.
  Once its revision is approved, a batch gets a new code exactly when it has none yet.
- A code finds something exactly when it was given out, and that's its own batch, revision and leaflet.
- A shopper gets the same JSON, page or refusal whatever drafts and products there are. That says nothing
  of how long it takes.
- Permission to disable an account or change its role is given exactly when the caller is, at that
  moment, an admin who isn't disabled, and the account isn't theirs.

Two rules are checked on every release, as it runs. The store refuses a second release of one batch. And
the design that was approved is compared with the saved revision, so the release would get 500 and save
nothing if they differed. It's proved that no route can save another design's leaflet by going round that.

### What's only tested, in full

- Tests cover reading a design's JSON, which field a 400 names, which names match, and which way each
  direction's name points for a part.
- They check each problem's kind, step, pieces and message, which pieces a deadlock names, and that a
  suggestion keeps as much of the writer's order as NOTES.md says.
- They check that new codes are random, and that a printed one reads back, typed as NOTES.md allows.
- They read the JSON of leaflets and releases, and the page's words and numbers. Generated parts and
  hardware are read back from the page, with every block and head. None sees the page drawn or printed.
- They check that the routes pass the right values to the proved functions, and send their answers. The
  server is compared with a plain list of revisions and cartons, and tried with a draft and without it.
- They try who may call each route, and releases that race, meet a crash or meet a change of role.
- They check that there's always an admin left, and that a removed one is shut out, even in a write that's
  under way or after a restart. Changes among admins are compared with a plain model.
- They open the data of four earlier builds. Its codes and its leaflets' JSON stay the same, byte for
  byte. Its pages have gained sizes, places and blocks, and for two builds the rest of the page is compared.
- They send the largest designs through the routes. Timed by hand, each request takes under a second.
