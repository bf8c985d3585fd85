// A write that takes no body asks for a NoBody. Otherwise it would ignore one, and might do more
// than its caller meant.
import error
import json { Json }
import server/http

pub data NoBody {}

data NoFields is Json {}

// An empty body or `{}` counts as none, whatever type it's said to have.
pub NoBody is http.Input {
  source = :body

  fn read(request: http.Request, _name: Str) -> NoBody {
    body = request.any_sent().body()
    if body.is_empty() { return NoBody {} }
    _ = json.decode_strict<NoFields>(body) catch _ {
      fail error.bad_request("this request takes no body")
    }

    NoBody {}
  }
}
