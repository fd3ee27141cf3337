// The small values that an office enters. Each is checked as a request is read.
import unicode

pub type Name = Text
  where it.char_count() <= 300 and not unicode.trim(it).is_empty(), "must have 1 to 300 characters"

// An amount that an office enters, of up to a billion in the proposal's currency.
pub type Cents = Int where 0 <= it <= 100_000_000_000
