// Whether the bag adds up.
import ../design { Hardware }
import ../problems { Problem, find_all }
import ../samples { bench, with_washers }
import ./readers { messages, outline }

test "a fastener that no step adds isn't counted as used" {
  var design = bench()
  _ = design.steps.pop()
  expect messages(design)
    == ["No step adds right-screw.", "The steps use 1 of 4x50 and 1 are spare, but the bag has 3."]
}

test "the bag has neither too few nor too many" {
  var design = bench()
  design.bag["4x50"].count = each(2, 4)
  expect find_all(design) is [Problem { kind: :bag_mismatch, subject: "4x50", .. }]
}

test "hardware that no step uses has to be declared spare" {
  var design = bench()
  design.bag["nail"] = Hardware { name: "Nail", length: 20, diameter: 1, count: 2 }
  expect find_all(design) is [Problem { kind: :bag_mismatch, subject: "nail", .. }]

  design.bag["nail"].spares = 2
  expect messages(design) == []
}

test "each washer uses one item from the bag" {
  var design = with_washers(bench())
  expect outline(design) == []
  design.bag["washer"].count = 3
  expect outline(design) == ["0 bag_mismatch washer -"]

  design.fasteners["left-bolt"].washers = ["washer", "washer"]
  design.fasteners["left-bolt"].head.x = -4
  expect outline(design) == []
}
