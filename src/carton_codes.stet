// The code that's printed on a batch's cartons, such as 7K3M-9QXA-2TRD. It has 60 random bits, so
// a typing mistake doesn't lead to another batch's leaflet, and nobody can list them by guessing.
import unicode

// I, L, O and U are left out, as they're easily misread.
const alphabet = "0123456789ABCDEFGHJKMNPQRSTVWXYZ"
const symbol_count = 12

// Codes are stored without their hyphens.
pub type Code = Text where it.size == symbol_count and it.bytes.all(symbol => alphabet.has(symbol))

pub fn draw() -> Code {
  var code = ""
  for _ in 0..symbol_count { code.push(alphabet[Random.below(alphabet.size)]) }
  code
}

pub fn printed(code: Code) -> Text { "{code[..4]}-{code[4..8]}-{code[8..]}" }

// Reads a code as a shopper might type it: in either case, with or without hyphens and spaces, and
// with letters for the digits that they look like.
pub fn read(typed: Str) -> Code? {
  claim never panics
  claim terminates

  var symbols = ""
  for c in typed.chars {
    if not is_separator(c) { symbols.push_char(c.upper_ascii()) }
  }

  Code.of(symbols.replace("O", "0").replace("I", "1").replace("L", "1"))
}

// A pasted code can have any kind of space or dash, and marks that can't be seen.
fn is_separator(c: Char) -> Bool { c.is_space() or unicode.category(c) == :format or is_dash(c) }

// The first and last code point of each run of dashes.
const dash_ranges: List<Int> = unicode.property_ranges("Dash") else panic("it's a Unicode property")

fn is_dash(c: Char) -> Bool {
  dash_ranges.chunks(2).any(run => run is [first, last] and first <= Int(c) <= last)
}
