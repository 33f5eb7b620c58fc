import unicode

expect read(" 7k3m 9qxa-2trd ") == "7K3M9QXA2TRD"
expect read("oOiI-lL23-4567") == "001111234567"
expect read("7K3M-9QXA-2TR") is none and read("7K3M-9QXA-2TRU") is none and read("ghế") is none

test "a printed code reads back as itself" (symbols: [u8; 12]) {
  var code = ""
  for symbol in symbols { code.push(alphabet[symbol % 32]) }
  expect read(printed(code)) == code
}

// Spaces and dashes of several kinds, and the invisible marks that come along with copied text.
const separators: List<Text> = "- \t\r\n\u{a0}\u{ad}\u{2009}\u{200b}\u{200e}\u{2010}\u{2011}\u{2013}\u{2014}\u{202f}\u{3000}\u{feff}\u{ff0d}".char_list()
  .map(c => "{c}")

test "a code reads back, whatever separates its symbols" (symbols: [u8; 12], gaps: [List<u8>; 13]) {
  var code = "", typed = ""
  for at, gap in gaps {
    for choice in gap { typed.add(separators[choice % separators.size]) }
    if symbols.get(at) is some(symbol) {
      code.push(alphabet[symbol % 32])
      typed.push(if symbol < 128 { code[at] } else { code[at].lower_ascii() })
    }
  }

  expect read(typed) == code
}

// Every character that has the Dash property in Unicode 17.
const dashes = "-\u{58a}\u{5be}\u{1400}\u{1806}\u{2010}\u{2011}\u{2012}\u{2013}\u{2014}\u{2015}"
  + "\u{2053}\u{207b}\u{208b}\u{2212}\u{2e17}\u{2e1a}\u{2e3a}\u{2e3b}\u{2e40}\u{2e5d}\u{301c}"
  + "\u{3030}\u{30a0}\u{fe31}\u{fe32}\u{fe58}\u{fe63}\u{ff0d}\u{10d6e}\u{10ead}"

test "every dash is skipped, and nothing else is but spaces and formatting marks" {
  for number in 0..0x20000 {
    c = Char.of(u32(number)) else continue
    is_skipped = dashes.contains("{c}") or c.is_space() or unicode.category(c) == :format
    expect read("7K3M{c}9QXA{c}2TRD") == if is_skipped { "7K3M9QXA2TRD" } else { none }
  }
}

// Skipping one could turn a mistyped code into another batch's.
test "no letter or digit is skipped, in any language" (extra: Char) {
  if unicode.is_letter(extra) or unicode.is_digit(extra) {
    expect read("7K3M-9QXA{extra}2TRD") is none
  }
}

test "new codes differ, and have every symbol in every position" {
  var codes = Set<Text>()
  for _ in 0..2_000 { codes.add(draw()) }
  expect codes.size == 2_000
  for at in 0..12 { expect Set.of(codes.map(code => code[at])).size == 32 }
}
