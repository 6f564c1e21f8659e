// The values that callers send, with their ranges. The upper limits are far beyond any real parade.
import unicode
import server/owned

pub type Name = Text
  where it.char_count() <= 100 and not unicode.trim(it).is_empty(), "must have 1 to 100 characters"

// A stretch of empty street, in whole meters.
pub type Distance = Int where 0 <= it <= 1_000

// The street that a group takes up, in whole meters.
pub type Length = Int where 1 <= it <= 1_000

// A list's `after` and `limit`, from the query string.
pub type Paging = owned.Wanted<100>
