import ./design { Count, Design, Hardware, Length, Part, Point }
import ./geometry { Block, Span }
import ./samples {
  bench, with_barrel_nut, with_bolt_heads, with_dowel, with_nut_and_washer, with_washers,
}

fn page_for(design: Design) -> Text {
  approved = leaflet.approve(design) else panic("the design wasn't approved")
  show_leaflet("0000-0000-0000", approved.leaflet).text()
}

// A step's `words` stop before its note. Its `lines` are those under it, which list its blocks.
data Step { words: Text, lines: List<Text> }

fn steps_on(page: Str) -> List<Step> {
  page.split_text("<li><b>").list()[1..].map(rest => {
    item = rest.cut_text("</li>").0
    Step {
      words: item.cut_text(" <i>").0,
      lines: item.split_text(" <br>").list()[1..].map(line => copy line),
    }
  })
}

test "the page has the bag, each tool once, and the steps in order" {
  var design = bench()
  design.fasteners["right-bolt"].approach = :up
  page = page_for(design)
  expect page.contains("<td>4 × 50 screw</td><td>4 × 50 mm</td><td>3</td><td>1</td>")
  expect page.contains("<td>M6 × 70 bolt</td><td>6 × 70 mm</td><td>2</td><td>0</td>")
  expect page.contains("<p>4 mm hex key, PZ2 screwdriver</p>")

  expect steps_on(page).map(step => step.words) == [
    "Left end.</b> Slide it into place from above. "
      + "It measures 40 × 400 × 420 mm, and its corner ends up at the starting corner.",
    "Rail.</b> Slide it into place from above. "
      + "It measures 1120 × 40 × 60 mm, and its corner ends up 40 mm right, 180 mm back, 340 mm up.",
    "M6 × 70 bolt.</b> Drive it into Left end and Rail from the left, with the 4 mm hex key. "
      + "The middle of its head ends up 200 mm back, 370 mm up.",
    "Right end.</b> Slide it into place from the right. "
      + "It measures 40 × 400 × 420 mm, and its corner ends up 1160 mm right.",
    "M6 × 70 bolt.</b> Reach in from below. "
      + "Drive it into Right end and Rail from the right, with the 4 mm hex key. "
      + "The middle of its head ends up 1200 mm right, 200 mm back, 370 mm up.",
    "Seat.</b> Slide it into place from above. "
      + "It measures 1320 × 400 × 120 mm, and its corner ends up 60 mm left, 330 mm up.",
    "4 × 50 screw.</b> Drive it into Seat and Left end from above, with the PZ2 screwdriver. "
      + "The middle of its head ends up 20 mm right, 200 mm back, 450 mm up.",
    "4 × 50 screw.</b> Drive it into Seat and Right end from above, with the PZ2 screwdriver. "
      + "The middle of its head ends up 1180 mm right, 200 mm back, 450 mm up.",
  ]
}

test "the steps read the same wherever the design's origin is" {
  var moved = bench()
  for id, part in bench().parts {
    moved.parts[id].blocks = part.blocks.map(block => Block {
      x: (block.x.0 + 1000, block.x.1 + 1000),
      y: (block.y.0 - 500, block.y.1 - 500),
      z: (block.z.0 + 7, block.z.1 + 7),
    })
  }

  for id, fastener in bench().fasteners {
    Point { x, y, z } = fastener.head
    moved.fasteners[id].head = Point { x: x + 1000, y: y - 500, z: z + 7 }
  }

  moved.bag["4x50"].diameter = 5
  page = page_for(moved)
  expect steps_on(page) == steps_on(page_for(bench()))
  expect page.contains("<td>5 × 50 mm</td>")
}

test "places are measured from the first step's part, which the page names once" {
  var design = bench()
  design.steps.swap(0, 1)
  page = page_for(design)
  expect page.count("measured from") == 1 and page.contains("the corner of Rail in step 1.")
  expect steps_on(page)[..3].map(step => copy (step.words.cut_text(" ends up ").1 else "")) == [
    "at the starting corner.",
    "40 mm left, 180 mm forward, 340 mm down.",
    "40 mm left, 20 mm back, 30 mm up.",
  ]
}

test "the page names all that a fastener joins, and hardware that's only spare" {
  var design = bench()
  pad = Block { x: (0, 40), y: (0, 400), z: (450, 455) }
  design.parts["pad"] = Part { name: "Pad", blocks: [pad], direction: :down }
  design.steps.insert(6, "pad")
  design.fasteners["left-screw"].joins = ["pad", "seat", "left-end"]
  design.fasteners["left-screw"].head.z = 455
  design.bag["nail"] = Hardware { name: "Nail", length: 20, diameter: 1, count: 2, spares: 2 }

  page = page_for(design)
  expect page.contains("Drive it into Pad and Seat and Left end from above")
  expect page.contains("<td>Nail</td><td>1 × 20 mm</td><td>2</td><td>2</td>")
}

expect origin(:backward) == "from the front" and origin(:forward) == "from the back"

test "a writer's words aren't taken for markup" {
  var design = bench()
  design.parts["seat"].note = "<script>"
  design.parts["left-end"].name = "<script>"
  expect page_for(design).contains("<i>&lt;script&gt;</i>")
  expect not page_for(design).contains("<script>")
}

test "a head that stands out doesn't move its fastener's place" {
  expect steps_on(page_for(with_bolt_heads(bench(), diameter: 10, height: 4)))[2].words.ends_with(
    "The middle of its head ends up 200 mm back, 370 mm up. Measure to the underside of the head."
  )
}

test "washers are packed and not left over, and each step names its own in order" {
  var design = with_washers(bench())
  page = page_for(design)
  expect page.contains("<td>M6 washer</td><td>12 × 2 mm</td><td>2</td><td>0</td>")
  expect page.count("Washers, in order from its head: M6 washer. Drive it") == 2

  design.bag["spring"] = Hardware { name: "Spring washer", length: 1, diameter: 9, count: 2 }
  design.fasteners["left-bolt"].washers = ["spring", "spring", "washer"]
  design.fasteners["left-bolt"].head.x = -4
  expect steps_on(page_for(design))[2].words
    == "M6 × 70 bolt.</b> "
      + "Washers, in order from its head: Spring washer, then Spring washer, then M6 washer. "
      + "Drive it into Left end and Rail from the left, with the 4 mm hex key. "
      + "The middle of its head ends up 4 mm left, 200 mm back, 370 mm up."
}

test "a bolt's step points to its barrel nut's" {
  expect steps_on(page_for(with_barrel_nut(bench())))[3].words
    == "M6 × 70 bolt.</b> "
      + "Drive it into Left end and Rail from the left, with the 4 mm hex key. "
      + "It screws into the barrel nut of step 3. "
      + "The middle of its head ends up 200 mm back, 370 mm up."
}

test "a nut's step names its washer, and points to its bolt's" {
  expect steps_on(page_for(with_nut_and_washer(bench())))[7].words
    == "M6 nut.</b> "
      + "Washers, in order from the nut inward: M6 washer. "
      + "Drive it onto the bolt of step 7 from the back, with the 10 mm spanner. "
      + "The middle of its outer face ends up 550 mm right, 247 mm back, 370 mm up."
}

test "a part's step points to those of its dowels" {
  var design = with_dowel(bench())
  expect steps_on(page_for(design))[4].words
    == "Right end.</b> "
      + "Slide it into place from the right. It goes onto the dowel of step 4. "
      + "It measures 40 × 400 × 420 mm, and its corner ends up 1160 mm right."

  design.fasteners["top-dowel"] = design.fasteners["dowel"]
  design.fasteners["top-dowel"].head.z = 390
  design.bag["8x30"].count = 2
  design.steps.insert(2, "top-dowel")
  expect steps_on(page_for(design))[5].words
    .contains("It goes onto the dowels of step 3 and step 5.")
  expect page_for(design).count("It goes onto") == 1
}

test "a part of several blocks lists them, so the page shows which way up it goes" {
  (z, place) =
    each<(Span, Str)>(((0, 80), "1060 mm right"), ((100, 180), "1060 mm right, 100 mm up"))
  var design = bench()
  design.parts["right-end"].blocks.push(Block { x: (1060, 1160), y: (0, 400), z })
  page = page_for(design)
  expect steps_on(page)[3].words
    == "Right end.</b> Slide it into place from the right. "
      + "It measures 140 × 400 × 420 mm, and its corner ends up 1060 mm right."
  expect steps_on(page).map(step => step.lines.size) == [0, 0, 0, 2, 0, 3, 0, 0]
  expect steps_on(page)[3].lines == [
    "Block 1 measures 40 × 400 × 420 mm, and its corner ends up 1160 mm right.",
    "Block 2 measures 100 × 400 × 80 mm, and its corner ends up {place}.",
  ]

  expect steps_on(page)[5].lines == [
    "Block 1 measures 1320 × 400 × 30 mm, and its corner ends up 60 mm left, 420 mm up.",
    "Block 2 measures 30 × 400 × 90 mm, and its corner ends up 60 mm left, 330 mm up.",
    "Block 3 measures 30 × 400 × 90 mm, and its corner ends up 1230 mm right, 330 mm up.",
  ]

  expect page.count("several blocks") == 1
}

test "a page whose parts have one block each says nothing of blocks" {
  var design = bench()
  design.parts["seat"].blocks.truncate(1)
  expect not page_for(design).lower_ascii().contains("block")
}

type Near = Int where -40 <= it <= 40
type Extent = Int where 1 <= it <= 40
data DrawnBlock { corner: (Near, Near, Near), size: (Extent, Extent, Extent) }
type DrawnPart = List<DrawnBlock> where 1 <= it.size <= 16
type DrawnParts = List<DrawnPart> where 1 <= it.size <= 4

// The parts stand in a row, so that none is in another's way.
fn design_of(parts: DrawnParts) -> Design {
  var all = Map<Id, Part>()
  for at, part in parts {
    blocks = part.map(block => {
      ((x, y, z), (width, depth, height)) = (block.corner, block.size)
      left = x + at * 200
      Block { x: (left, left + width), y: (y, y + depth), z: (z, z + height) }
    })

    all["part-{at}"] = Part { name: "Part", blocks, direction: :down }
  }

  Design { title: "Row", parts: all, steps: all.keys() }
}

// Reads words like "It measures 30 × 400 × 90 mm, and its corner ends up 60 mm left, 330 mm up." as
// a shopper would, from the starting corner.
fn read_block(words: Str, start: Offset) -> Block? {
  (size, place) =
    (try words.cut_text(" measures ").1).cut('.').0.cut_text(" mm, and its corner ends up ")
  [width, depth, height] =
    size.split_text(" × ").list().filter_map(side => side.to_int()) else return none
  var x = start.x, y = start.y, z = start.z
  for move in (try place).split_text(", ") {
    if move == "at the starting corner" { continue }
    (number, way) = move.cut_text(" mm ")
    distance = try number.to_int()
    match try way {
      "right" => x += distance
      "left" => x -= distance
      "back" => y += distance
      "forward" => y -= distance
      "up" => z += distance
      "down" => z -= distance
      else => return none
    }
  }

  Block { x: (x, x + width), y: (y, y + depth), z: (z, z + height) }
}

test "the page's words give back every block that was checked, in order" (parts: DrawnParts) {
  design = design_of(parts)
  first = design.parts["part-0"].blocks
  start = Offset {
    x: first.map(block => block.x.0).sorted()[0],
    y: first.map(block => block.y.0).sorted()[0],
    z: first.map(block => block.z.0).sorted()[0],
  }

  shapes = steps_on(page_for(design)).map(step => {
    boxes = ([step.words] + step.lines).filter_map(line => read_block(line, start))
    if boxes.size == 1 { boxes } else { copy boxes[1..] }  // The first is around the others.
  })

  expect shapes == design.parts.values().map(part => part.blocks)
}

test "the bag tells apart bolts that differ only in their heads" {
  var design = with_bolt_heads(bench(), diameter: 13, height: 4)
  design.parts["seat"].blocks.truncate(2)
  bolt = Hardware { ..design.bag["m6x70"], name: "Bolt A", count: 1 }
  design.bag["m6x70"] = bolt
  design.bag["bolt-b"] = Hardware { ..bolt, name: "Bolt B", head_diameter: 40, head_height: 35 }
  design.fasteners["right-bolt"].hardware = "bolt-b"

  page = page_for(design)
  expect page.contains("<td>Bolt A</td><td>6 × 70 mm, head 13 × 4 mm</td>")
  expect page.contains("<td>Bolt B</td><td>6 × 70 mm, head 40 × 35 mm</td>")
  expect page.contains("<td>4 × 50 screw</td><td>4 × 50 mm</td>")
}

// Reads words like "6 × 70 mm".
fn read_sizes(words: Str) -> (Length, Length)? {
  (across, along) = (try words.strip_suffix(" mm")).cut_text(" × ")
  (try Length.of(try across.to_int()), try Length.of(try (try along).to_int()))
}

fn read_last_row(page: Str) -> Hardware? {
  row = try page.cut_text("</td></tr></table>").0.split_text("<tr><td>").last()
  [name, sizes, count, spares] = row.split_text("</td><td>").list() else return none
  (shaft, head) = sizes.cut_text(", head ")
  (diameter, length) = try read_sizes(shaft)
  head_sizes = read_sizes(head else "")
  Hardware {
    name: try Name.of(name),
    length,
    diameter,
    count: try Count.of(try count.to_int()),
    spares: try Count.of(try spares.to_int()),
    head_diameter: head_sizes?.0,
    head_height: head_sizes?.1,
  }
}

// A field that's added to Hardware is drawn too, so this fails until the page gives it.
test "a row of the bag gives back all that was checked of its hardware" (
  drawn: Hardware,
  head: (Length, Length)?,
) {
  var design = bench()
  design.bag["spare"] = Hardware {
    ..drawn,
    name: "Spare",
    spares: drawn.count,
    head_diameter: head?.0,
    head_height: head?.1,
  }

  expect read_last_row(page_for(design)) == design.bag["spare"]
}
