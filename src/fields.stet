// The kinds of value that several routes read or send.
import json { Json }
import sql { Row }
import time { Date }
import unicode
import server/owned

pub type Name = Text
  where it.char_count() <= 200 and not unicode.trim(it).is_empty(),
    "must have 1 to 200 characters, and not be blank"

// The range catches a mistyped year, and bounds the years that a knitter's standing runs through.
pub type Year = Int where 1800 <= it <= 2199
pub type Day = Date where 1800 <= it.year <= 2199, "must be in the years 1800 to 2199"

pub type Euros = Decimal(2)

// A list's `after` and `limit`, from the query string.
pub type Paging = owned.Wanted<500>

pub data Added { id: Int }
pub Added is Json
pub Added is Row
