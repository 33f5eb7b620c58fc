// The kinds of text that staff send.
import unicode

// What staff call a product, a batch or something in a design, such as "left-leg". Upper case isn't
// allowed, so that "lot-7" and "Lot-7" can't be taken for two batches.
pub type Id = Text where is_id(it), "must be 1 to 64 lower-case letters, digits, - or _"

// What a shopper reads, in any language.
pub type Name = Text
  where not it.is_blank() and it.char_count() <= 120, "must be 1 to 120 characters"

pub type Note = Text where it.char_count() <= 500, "must be at most 500 characters"

// Two names match if they have the same key: they differ only in case, in their spaces, or in how
// an accent is encoded. A page shows any run of spaces as one, so a shopper can't see those.
pub fn match_key(name: Name) -> Text { unicode.words(unicode.name_key(name)).join(" ") }

// A rule of the store can't suppose that `match_key` returns, since it could run out of memory.
pub spec fn names_match(a: Name, b: Name) -> Bool {
  if match_key(a) returns key {
    if match_key(b) returns other_key { key == other_key }
  }
}

fn is_id(text: Str) -> Bool {
  1 <= text.size <= 64 and text.bytes.all(byte => byte is 'a'..='z' | '0'..='9' | '-' | '_')
}

expect is_id("left-leg_2")
expect not is_id("") and not is_id("Leg") and not is_id("a/b") and not is_id("a".repeat(65))
