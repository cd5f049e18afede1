// The inputs that several routes take.
import time
import unicode
import server/owned

// A list's `after` and `limit`, from the query string.
pub type Paging = owned.Wanted<500>

pub type Name = Text
  where it.char_count() <= 100 and not unicode.trim(it).is_empty(),
    "must be 1 to 100 characters, and not blank"

const earliest = time.Date { year: 1, month: 1, day: 1 }.start_of_day()
const too_late = time.Date { year: 9999, month: 12, day: 31 }.start_of_day() + 24h

// A time is sent back in UTC, where other programs can't read any other year.
pub type DateTime = Moment where earliest <= it < too_late, "must be in the years 1 to 9999, in UTC"

// References and interviewers are codes, which leave no room for an address or an email. Their case
// is kept, but ignored when they're compared.
pub type Code = Text
  where 1 <= it.size <= 64 and it.bytes.all(b => is_code_byte(b)),
    "must be 1 to 64 letters, digits, hyphens, underscores or dots"

fn is_code_byte(b: u8) -> Bool { b.is_letter() or b.is_digit() or b is '-' | '_' | '.' }
