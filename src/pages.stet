// The pages that a shopper reads or prints.
import markup
import ./design { Bag, Hardware }
import ./geometry { Direction }
import ./leaflet { Leaflet }
import ./names { Id, Name }
import ./pieces { Fastening, Piece }
import ./places { Offset }

pub fn ask_for_code(was_not_found: Bool) -> Html {
  warning: Html = if was_not_found {
    "<p role='alert'>No leaflet has that code. Please check it against your carton.</p>"
  } else {
    ""
  }

  document(
    "Find your assembly leaflet",
    """
      {warning}
      <form action="/">
        <label>The code on your carton <input name="code" placeholder="XXXX-XXXX-XXXX" required></label>
        <button>Show my leaflet</button>
      </form>
      """,
  )
}

pub fn show_leaflet(carton_code: Str, leaflet: Leaflet) -> Html {
  first = leaflet.steps.first() else panic("every design has a part")
  document(leaflet.title, """
    <p>For cartons marked {carton_code}.</p>
    <h2>In the hardware bag</h2>
    <table><tr><th>Item</th><th>Diameter × length</th><th>Packed</th><th>Left over</th></tr>{bag_rows(leaflet.bag)}</table>
    <h2>Tools</h2>
    <p>{tool_names(leaflet.steps)}</p>
    <h2>Steps</h2>
    <p>Left, right, front and back are as you face the front of the furniture.</p>
    <p>Picture the smallest box around each part, once it's in place. A part's size is that box's
    width × depth × height, and its corner is the box's left, front, bottom corner. Every place is
    measured from the <b>starting corner</b>, which is the corner of {first.name} in step 1.</p>{about_blocks(leaflet.steps)}
    <ol>{step_items(leaflet, first)}</ol>
    """)
}

fn bag_rows(bag: Bag) -> List<Html> {
  var rows = List<Html>()
  for _, hardware in bag {
    Hardware { name, count, spares, .. } = hardware
    size = hardware_size(hardware)
    rows.push("<tr><td>{name}</td><td>{size}</td><td>{count}</td><td>{spares}</td></tr>")
  }

  rows
}

fn hardware_size(hardware: Hardware) -> Text {
  size = "{hardware.diameter} × {hardware.length} mm"
  (some(diameter), some(height)) = (hardware.head_diameter, hardware.head_height) else return size
  "{size}, head {diameter} × {height} mm"
}

// Each tool once, in the order that the steps first use them.
fn tool_names(steps: [Piece]) -> Text {
  var tools = Set<Text>()
  for piece in steps {
    if piece.fastening is some(fastening) { tools.add(fastening.tool) }
  }

  if tools.is_empty() { "None" } else { tools.keys().join(", ") }
}

fn step_items(leaflet: Leaflet, first: Piece) -> List<Html> {
  names = Map.of(leaflet.steps, piece => (piece.id, piece.name))
  (numbers, dowels) = (step_numbers(leaflet.steps), dowel_steps(leaflet.steps))
  var items = List<Html>()
  for piece in leaflet.steps {
    action = if piece.fastening is some(fastening) {
      washers_for(fastening, leaflet.bag) + driving(piece.direction, fastening, names, numbers)
    } else {
      sliding(piece.direction, dowels.get(piece.id) else [])
    }

    words = "{action} {measurements(piece, first)}"
    blocks = block_lines(piece, first)
    items.push("<li><b>{piece.name}.</b> {words} <i>{piece.note}</i>{blocks}</li>")
  }

  items
}

fn step_numbers(steps: [Piece]) -> Map<Id, Int> {
  var numbers = Map<Id, Int>()
  for at, piece in steps { numbers[piece.id] = at + 1 }
  numbers
}

// For each part that slides onto dowels, the numbers of their steps.
fn dowel_steps(steps: [Piece]) -> Map<Id, List<Int>> {
  var numbers = Map<Id, List<Int>>()
  for at, piece in steps {
    fastening = piece.fastening else continue
    for part in fastening.receives { numbers.get_or_insert(part, []).push(at + 1) }
  }

  numbers
}

fn sliding(direction: Direction, dowels: [Int]) -> Text {
  slide = "Slide it into place {origin(direction)}."
  if dowels.is_empty() { return slide }
  noun = if dowels.size == 1 { "dowel" } else { "dowels" }
  numbers = dowels.map(number => "step {number}").join(" and ")
  "{slide} It goes onto the {noun} of {numbers}."
}

fn washers_for(fastening: Fastening, bag: Bag) -> Text {
  if fastening.washers.is_empty() { return "" }
  names = fastening.washers.map(washer => bag[washer.hardware].name).join(", then ")
  start = if fastening.onto is none { "its head" } else { "the nut inward" }
  "Washers, in order from {start}: {names}. "
}

fn driving(
  direction: Direction,
  fastening: Fastening,
  names: Map<Id, Name>,
  numbers: Map<Id, Int>,
) -> Text {
  target = if fastening.onto is some(id) {
    "onto the bolt of step {numbers[id]}"
  } else {
    "into " + fastening.joins.map(part => names[part]).join(" and ")
  }

  var drive = "Drive it {target} {origin(direction)}, with the {fastening.tool}."
  if fastening.barrel_nut is some(id) {
    drive += " It screws into the barrel nut of step {numbers[id]}."
  }

  if fastening.approach == direction {
    drive
  } else {
    "Reach in {origin(fastening.approach)}. {drive}"
  }
}

fn measurements(piece: Piece, first: Piece) -> Text {
  place = in_words(places.place_of(piece, first))
  if piece.fastening is some(fastening) {
    if fastening.onto is not none { return "The middle of its outer face ends up {place}." }
    hint = if fastening.head is none { "" } else { " Measure to the underside of the head." }
    return "The middle of its head ends up {place}.{hint}"
  }

  "It {size_and_corner(places.size_of(piece), place)}"
}

// The box around a part of several blocks doesn't show which way up it goes.
fn lists_its_blocks(piece: Piece) -> Bool { piece.blocks.size > 1 }

fn about_blocks(steps: [Piece]) -> Html {
  if not steps.any(piece => lists_its_blocks(piece)) { return "" }
  """
    <p>Where a part is shaped like several blocks joined together, its step lists them. Each block's
    size and corner are given as a part's are. Turn the part so that every block ends up in its place.</p>
    """
}

fn block_lines(piece: Piece, first: Piece) -> List<Html> {
  if not lists_its_blocks(piece) { return [] }
  var lines = List<Html>()
  for at, block in piece.blocks {
    place = in_words(places.place_of_block(block, first))
    lines.push(" <br>Block {at + 1} {size_and_corner(places.size_of_block(block), place)}")
  }

  lines
}

fn size_and_corner(size: Offset, place: Str) -> Text {
  "measures {size.x} × {size.y} × {size.z} mm, and its corner ends up {place}."
}

fn in_words(place: Offset) -> Text {
  ways = [(place.x, "right", "left"), (place.y, "back", "forward"), (place.z, "up", "down")]
  var moves = List<Text>()
  for (distance, way, other_way) in ways {
    if distance > 0 { moves.push("{distance} mm {way}") }
    if distance < 0 { moves.push("{-distance} mm {other_way}") }
  }

  if moves.is_empty() { "at the starting corner" } else { moves.join(", ") }
}

table origin(direction: Direction) -> Str {
  :right    => "from the left"
  :left     => "from the right"
  :backward => "from the front"
  :forward  => "from the back"
  :up       => "from below"
  :down     => "from above"
}

fn document(title: Str, body: Html) -> Html {
  """
    <!doctype html>
    <html lang="en">
    <meta charset="utf-8">
    <meta name="viewport" content="width=device-width, initial-scale=1">
    <title>{title}</title>
    <style>
      body \{ font: 1.1rem/1.5 system-ui, sans-serif; max-width: 40rem; margin: auto; padding: 1rem }
      th, td \{ text-align: left; padding-right: 2rem }
      li \{ margin-bottom: 0.75rem; break-inside: avoid }
      input, button \{ font: inherit }
    </style>
    <h1>{title}</h1>
    {body}
    </html>
    """
}
