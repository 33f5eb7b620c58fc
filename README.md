# Assembly leaflets that work

An HTTP service that builds a piece of furniture step by step, to check that each part slides into
place, each screw can be reached and the hardware bag adds up. Writers save designs and get a report
with a workable order. An engineer releases a leaflet for each production batch, and shoppers get it
by the code on their carton.

## Running it

    stet build
    ADMIN_NAME=admin ADMIN_PASSWORD='a long password' tmp/main

It listens on `HOST` and `PORT` (127.0.0.1:8080), and keeps its data in `DATA` (data/). In another
shell, with curl and jq:

    URL=http://127.0.0.1:8080
    TOKEN=$(curl -s $URL/login --json '{"name":"admin","password":"a long password"}' | jq -r .token)
    api() { curl -s -H "Authorization: Bearer $TOKEN" "$@"; }

    # With the seat on too soon, a bolt can't be reached. The report suggests a better order.
    jq '.steps |= .[:4] + [.[5], .[4]] + .[6:]' examples/bench.json | api $URL/checks --json @- | jq

    api $URL/products --json '{"id":"bench","name":"Garden bench"}'
    api $URL/products/bench/revisions --json @examples/bench.json
    CODE=$(api -X PUT $URL/products/bench/batches/lot-1 --json '{"revision":1}' | jq -r .carton_code)
    curl -s $URL/leaflets/$CODE    # or open $URL in a browser, and type the code

## Describing a design

[examples/bench.json](examples/bench.json) is a whole one. Lengths are whole millimetres. Seen from
the front, x runs `right` (or `left`), y runs `backward` (or `forward`) and z runs `up` (or `down`).
Things that only touch aren't in each other's way. Ids have lower-case letters, digits, `-` and `_`.

| Field | What it has |
|-|-|
| `title` | The leaflet's heading |
| `parts` | By id, up to 500: a `name`, up to 16 `blocks` where it ends up, and the `direction` in which it slides there from far away |
| `fasteners` | By id, up to 2,000: its `hardware` and `tool`, up to 8 parts that it `joins`, where its `head` ends up, and the `direction` in which it's driven. If the tool comes in another way, that's its `approach` |
| `tools` | By id, up to 100: a `name`, a `length`, and the `width` that it sweeps as it turns |
| `bag` | By id, up to 200: a `name`, `length` and `diameter`, the `count` that's packed, and how many of those are `spares` |
| `steps` | The ids of the parts and fasteners, in order. Leave it out to have an order suggested |

A part or a fastener may also have a `note` for the shopper.

A report has `can_release` and a list of `problems`, each with a `message` and one of these kinds:
`part_blocked`, `tool_blocked`, `fastener_blocked` (it would hit another fastener, or a part that it
doesn't join), `too_early`, `misses` (it doesn't go into a part that it joins), `left_out` and
`bag_mismatch`. If the order is at fault, it also has `suggested_steps`, or else a `deadlock` that
names pieces which block each other in any order.

## Routes

Each role may do all that those above it may. Errors look like `{"error":…,"message":…,"field":…}`.

| Who | Route | What it does |
|-|-|-|
| Anyone | `GET /?code=…` | The leaflet as a page, or a form that asks for the code |
| | `GET /leaflets/:code` | The leaflet as JSON |
| | `POST /login` | `{name, password}` gives a bearer `token` |
| | `GET /healthz` | Says that the server is up |
| `writer` | `POST /logout`, `POST /password` | The second takes `{old_password, new_password}` |
| | `POST /checks` | Reports on a design, and saves nothing |
| | `POST /products`, `GET /products` | Adds `{id, name}`, or lists them |
| | `POST /products/:product/revisions` | Saves a design, even with problems, and gives its `revision` and `report` |
| | `GET /products/:product/revisions` | Lists them, newest first. Add `/:revision` for one, and `/:revision/report` for its report |
| | `GET /products/:product/batches` | Lists the released batches and their codes |
| `engineer` | `PUT /products/:product/batches/:batch` | Releases `{revision}`, and gives the `carton_code`. It's 409 if the revision has problems, or the batch has another |
| `admin` | `POST /staff`, `GET /staff` | Adds `{name, password, role}`, or lists them |
| | `PUT /staff/:id/role`, `DELETE /staff/:id` | Sets `{role}`, or disables the account |

Lists of products, revisions and batches take `?limit=`, and `?from=` with the last page's `next`.

## How sure it is

**Proved,** for every design and every route that saves:
- In a saved leaflet, no part or tool space shares any space with an earlier part or fastener, at any
  point on its way in. No fastener ends up in anything but the parts that it joins, and those are in
  place first. The search for obstructions finds nothing if there are none.
- For each kind of hardware, the steps' fasteners plus the spares equal the count in the bag, and no
  step uses hardware that isn't in the bag.
- An approved design's leaflet has the writer's bag and order, with every part and fastener once,
  and each part has the writer's blocks and direction.
- A saved revision, release or leaflet is never changed or removed, and every release has a leaflet.

**Checked each time, as it runs:** a suggested order has no obstruction and no early fastener, only
an engineer or an admin adds a release, and a batch is released once.

**Only tested:**
- Which axis each direction's name stands for.
- Working out a fastener's block and its tool space from their sizes, and that it goes into each
  part that it joins.
- That a design with no problem is approved, that a suggestion has every piece, and that a deadlock
  is real. The search is compared with trying every order.
- That a release saves the leaflet of the revision that was asked for, that a code looks up that
  leaflet, and the page's words.
- Who may call each route, that shoppers can't see drafts, and releases that race or meet a crash.
- The largest design, for which each route takes under a second.
