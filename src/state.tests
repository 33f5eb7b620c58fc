// These tests break each rule on purpose. The routes never do, so nothing else would notice if a
// rule were weakened.

import json
import sim
import tasks
import ./samples { bench }
import ./shoppers

fn revision(design: Design) -> Revision {
  Revision { design, saved_by: "mai", saved_at: Moment.epoch() }
}

const first_code = "000000000001"

fn lot(batch: Id, number: Int) -> Release {
  Release {
    product: "bench",
    batch,
    revision: number,
    released_by: "lan",
    released_at: Moment.epoch(),
  }
}

fn empty_leaflet() -> Leaflet { Leaflet { title: "Bench", bag: Map(), steps: [] } }

fn with_bench() -> State {
  var state = State {}
  state.products.insert("bench", Product { name: "Garden bench" })
  state.revisions.insert(("bench", 1), revision(bench()))
  state.leaflets.insert(("bench", 1), empty_leaflet())
  state.releases.insert(first_code, lot("lot-1", 1))
  state
}

fn is_allowed(before: State, make_edit: fn(edit State), role: Role = :engineer) -> Bool {
  var after = copy before, tx = saved_state.fake_tx("lan", Moment.epoch(), role.rank)
  make_edit(edit after)
  saved_state.run_rules(before, after, edit tx)
  tx.broken_rule is none
}

test "a product is never removed" {
  expect is_allowed(with_bench(), state => state.products.insert("stool", Product {
    name: "Stool",
  }))

  expect not is_allowed(with_bench(), state => state.products.remove("bench"))
}

test "a revision is never changed or removed" {
  changed = revision(Design { ..bench(), title: "Wider bench" })
  expect is_allowed(with_bench(), state => state.revisions.put(("bench", 2), changed))
  expect not is_allowed(with_bench(), state => state.revisions.put(("bench", 1), changed))
  expect not is_allowed(with_bench(), state => state.revisions.remove(("bench", 1)))
}

test "a release is never changed or removed" {
  expect not is_allowed(with_bench(), state => state.releases.put(first_code, lot("lot-2", 1)))
  expect not is_allowed(with_bench(), state => state.releases.remove(first_code))
}

test "a leaflet is never changed or removed" {
  changed = Leaflet { ..empty_leaflet(), title: "Wider bench" }
  expect is_allowed(with_bench(), state => state.leaflets.put(("bench", 2), changed))
  expect not is_allowed(with_bench(), state => state.leaflets.put(("bench", 1), changed))
  expect not is_allowed(with_bench(), state => state.leaflets.remove(("bench", 1)))
}

test "a batch gets a leaflet of its own only as it's released, and keeps it" {
  (code, changed) = (Code("000000000002"), Leaflet { ..empty_leaflet(), title: "Wider bench" })
  expect is_allowed(with_bench(), state => {
    state.releases.put(code, lot("lot-2", 1))
    state.own_leaflets.put(code, changed)
  })

  expect not is_allowed(with_bench(), state => state.own_leaflets.put(code, changed))
  expect not is_allowed(with_bench(), state => state.own_leaflets.put(first_code, changed))

  var before = with_bench()
  before.own_leaflets.put(first_code, empty_leaflet())
  expect not is_allowed(before, state => state.own_leaflets.put(first_code, changed))
  expect not is_allowed(before, state => state.own_leaflets.remove(first_code))
}

test "a release needs a leaflet and an engineer" {
  role = each(Role.all)
  number = each(1, 2)
  expect is_allowed(
    with_bench(),
    state => state.releases.put("000000000002", lot("lot-2", number)),
    role,
  ) == (role != :writer and number == 1)
}

test "a revision can't be published with another design's leaflet" {
  wider = Design { ..bench(), title: "Wider bench" }
  expect title_published(saved: wider, checked: wider) == "Wider bench"

  sim.allow_panics(1)
  expect tasks.isolated(
    () => title_published(saved: wider, checked: bench())
  ) fails tasks.StopReport { reason: :panic, .. }
}

fn title_published(saved: Design, checked: Design) -> Text? {
  var state = with_bench()
  state.revisions.insert(("bench", 2), revision(saved))
  _ = state.publish(lot("lot-2", 2), try leaflet.approve(checked))
  state.leaflets.get(("bench", 2))?.title
}

test "a new batch gets the leaflet that was just approved, and an earlier one keeps its own" {
  var state = with_bench()  // Its leaflet isn't what this build makes of the bench.
  approved = leaflet.approve(bench()) else panic("the bench wasn't approved")
  code = state.publish(lot("lot-2", 1), approved)
  expect leaflet_title(state, code) == bench().title
  expect leaflet_title(state, first_code) == empty_leaflet().title
}

test "batches whose leaflets are the same share one" {
  var state = State {}
  state.revisions.insert(("bench", 1), revision(bench()))
  approved = leaflet.approve(bench()) else panic("the bench wasn't approved")
  _ = state.publish(lot("lot-1", 1), approved)
  _ = state.publish(lot("lot-2", 1), approved)
  expect state.leaflets.size() == 1 and state.own_leaflets.size() == 0
}

fn leaflet_title(state: State, code: Code) -> Text {
  reply = shoppers.json_reply(state, code)
  json.parse(reply.bytes() else panic("it has a body")).at("leaflet").at("title").text()
}
