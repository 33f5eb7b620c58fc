import ./design { Design, Hardware, Part }
import ./geometry { Block }
import ./samples { bench }

fn page_for(design: Design) -> Text {
  approved = leaflet.approve(design) else panic("the design wasn't approved")
  show_leaflet("0000-0000-0000", approved.leaflet).text()
}

test "the page has the bag, each tool once, and the steps in order" {
  var design = bench()
  design.fasteners["right-bolt"].approach = :up
  page = page_for(design)
  expect page.contains("<td>4 × 50 screw</td><td>3</td><td>1</td>")
  expect page.contains("<p>4 mm hex key, PZ2 screwdriver</p>")

  expect page.split_text("<li><b>").list()[1..].map(item => item.cut_text(" <i>").0) == [
    "Left end.</b> Slide it into place from above.",
    "Rail.</b> Slide it into place from above.",
    "M6 × 70 bolt.</b> Drive it into Left end and Rail from the left, with the 4 mm hex key.",
    "Right end.</b> Slide it into place from the right.",
    "M6 × 70 bolt.</b> Reach in from below. Drive it into Right end and Rail from the right, with the 4 mm hex key.",
    "Seat.</b> Slide it into place from above.",
    "4 × 50 screw.</b> Drive it into Seat and Left end from above, with the PZ2 screwdriver.",
    "4 × 50 screw.</b> Drive it into Seat and Right end from above, with the PZ2 screwdriver.",
  ]
}

test "the page names all that a fastener joins, and hardware that's only spare" {
  var design = bench()
  pad = Block { x: (0, 40), y: (0, 400), z: (450, 455) }
  design.parts["pad"] = Part { name: "Pad", blocks: [pad], direction: :down }
  design.steps.insert(6, "pad")
  design.fasteners["left-screw"].joins.insert(0, "pad")
  design.fasteners["left-screw"].head.z = 455
  design.bag["nail"] = Hardware { name: "Nail", length: 20, diameter: 1, count: 2, spares: 2 }

  page = page_for(design)
  expect page.contains("Drive it into Pad and Seat and Left end from above")
  expect page.contains("<td>Nail</td><td>2</td><td>2</td>")
}

expect origin(:backward) == "from the front" and origin(:forward) == "from the back"

test "a writer's words aren't taken for markup" {
  var design = bench()
  design.parts["seat"].note = "<script>"
  expect page_for(design).contains("<i>&lt;script&gt;</i>")
}
