// Inputs that several groups of routes take.
import server/owned

pub type Name = Text
  where not it.is_blank() and it.char_count() <= 100, "must be 1 to 100 characters, and not blank"

pub type Note = Text where it.char_count() <= 1_000

// A list's `after` and `limit`, from the query string.
pub type Paging = owned.Wanted<100>
