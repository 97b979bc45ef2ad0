// What several routes read from their requests, or reply with.
import json { Json }
import server/owned

pub type Name = Text
  where it.char_count() <= 200 and not it.is_blank(), "must have 1 to 200 characters"

const kind_characters = ascii_set("abcdefghijklmnopqrstuvwxyz0123456789-")

// A kind of activity, such as "hill-walking".
pub type Kind = Text
  where 1 <= it.size <= 50 and it.bytes.all(byte => kind_characters.has(byte)),
    "must be 1 to 50 small letters, digits or hyphens"

// How many pupils one adult may supervise.
pub type Ratio = Int where it >= 1

// A list's `after` and `limit`, from the query string.
pub type Paging = owned.Wanted<100>

// The reply to a request that adds a row.
pub data Added<Id> { id: Id }
pub Added<Id: Json> is Json
