// These tests break each rule on purpose. The routes never do, so nothing else would notice if a
// rule were weakened.

import ./samples { bench }

fn revision(design: Design) -> Revision {
  Revision { design, saved_by: "mai", saved_at: Moment.epoch() }
}

fn with_bench() -> State {
  var state = State {}
  state.products.insert("bench", Product { name: "Garden bench" })
  state.revisions.insert(("bench", 1), revision(bench()))
  state
}

fn is_allowed(before: State, make_edit: fn(edit State)) -> Bool {
  var after = copy before, tx = saved_state.fake_tx("lan", Moment.epoch())
  make_edit(edit after)
  saved_state.run_rules(before, after, edit tx)
  tx.broken_rule is none
}

test "a product is never removed" {
  expect is_allowed(with_bench(), state => state.products.insert("stool", Product {
    name: "Stool",
  }))

  expect not is_allowed(with_bench(), state => state.products.remove("bench"))
}

test "a revision is never changed or removed" {
  changed = revision(Design { ..bench(), title: "Wider bench" })
  expect is_allowed(with_bench(), state => state.revisions.put(("bench", 2), changed))
  expect not is_allowed(with_bench(), state => state.revisions.put(("bench", 1), changed))
  expect not is_allowed(with_bench(), state => state.revisions.remove(("bench", 1)))
}
