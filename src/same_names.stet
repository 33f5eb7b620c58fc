// The rule that a name means one thing, and the search for `same_name` problems. names.stet says
// which names match.
part of problems

// Whether a name means one kind of hardware, or one tool, even among those that no step uses.
pub spec fn has_distinct_names(design: Design) -> Bool {
  opaque

  (every id, hardware in design.bag {
    every other_id, other in design.bag {
      if names_match(hardware.name, other.name) { id == other_id }
    }
  })
    and every id, tool in design.tools {
      every other_id, other in design.tools {
        if names_match(tool.name, other.name) { id == other_id }
      }
    }
}

pub fn same_names(design: Design) -> List<Problem> {
  claim result.is_empty() == has_distinct_names(design)
  claim every problem in result { not is_about_order(problem.kind) }

  same_names_among("hardware", design.bag.map((id, hardware) => (id, match_key(hardware.name))))
    + same_names_among("tool", design.tools.map((id, tool) => (id, match_key(tool.name))))
}

// Among those with one key, each is reported against the id that sorts first.
fn same_names_among(noun: Str, keys: [(Id, Text)]) -> List<Problem> {
  claim result.is_empty() == every one in keys {
    every other in keys {
      if one.1 == other.1 { one.0 == other.0 }
    }
  }

  claim every problem in result { problem.kind == :same_name }

  var found = List<Problem>()
  in_order = keys.sorted()
  for at, (id, key) in in_order {
    invariant found.is_empty()
      == every one in in_order[..at] { in_order.first_where(other => other.1 == one.1)?.0 == one.0 }

    (first, _) = in_order.first_where(other => other.1 == key) else panic("it has its own key")
    if first == id { continue }
    message = "The {noun} {id} has the same name as {first}."
    found.push(Problem { kind: :same_name, subject: id, other: first, message })
  }

  found
}
