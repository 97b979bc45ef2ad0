// What several routes read from their requests, or reply with.
import json { Json }
import server/owned

pub type Name = Text
  where it.char_count() <= 200 and not it.is_blank(), "must have 1 to 200 characters"

// A list's `after` and `limit`, from the query string.
pub type Paging = owned.Wanted<100>

// The reply to a request that adds a row.
pub data Added<Id> { id: Id }
pub Added<Id: Json> is Json
