// The library only checks a body that a handler reads. So a write that takes nothing has to say so,
// or it would ignore what it was sent, and do something else.
import error
import json { Json }
import server/http

data Nothing is Json {}

pub fn check_empty(body: http.Body) {
  if body.bytes.is_empty() { return }
  _ = json.decode_strict<Nothing>(body.bytes) catch _ {
    fail error.bad_request("this takes no fields, so send an empty body or \{}")
  }
}
