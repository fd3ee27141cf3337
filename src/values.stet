// The small values that an office enters. Each is checked as a request is read.
import unicode

pub type Name = Text
  where it.char_count() <= 300 and not unicode.trim(it).is_empty(), "must have 1 to 300 characters"

// An amount that an office enters, of up to a billion in the proposal's currency.
pub type Cents = Int where 0 <= it <= 100_000_000_000

const code_characters = ascii_set("abcdefghijklmnopqrstuvwxyz0123456789-_")

// The id that an office gives an institution, a person or a budget line, within one proposal. It
// has no capitals, so that there's only one way to spell each.
pub type Code = Text
  where 1 <= it.size <= 40 and it.bytes.all(byte => code_characters.has(byte)),
    "must be 1 to 40 lower-case letters, digits, hyphens or underscores"
