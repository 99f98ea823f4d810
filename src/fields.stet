// What the requests and replies of several routes have in common.
import json { Json }
import sql { Row }
import server/owned

pub type Name = Text
  where 1 <= it.char_count() <= 200 and not it.is_blank(), "must have 1 to 200 characters"

// The reply to a request that adds a record.
pub data Added is Json, Row { id: Int }

// Reads a list's `after` and `limit` from the query string.
pub type Paging = owned.Wanted<500>
