// The inputs that several routes take.
import unicode
import server/owned

// A list's `after` and `limit`, from the query string.
pub type Paging = owned.Wanted<500>

pub type Name = Text
  where it.char_count() <= 100 and not unicode.trim(it).is_empty(),
    "must be 1 to 100 characters, and not blank"
