// Refuses a request that has a field which its route doesn't take. The library only does that for a
// body that a handler reads, and would ignore any other body and any unknown field in a query.
import error
import json
import url
import server/http
import ./routing { Catalog }

pub const max_body = 65_536

// Every request but a health check goes through this, after sign-in. It comes before the route, so
// a slip in a query is refused without waiting for the body.
pub data KnownFieldsOnly { catalog: Catalog }

pub KnownFieldsOnly is http.Order<Text> {
  fn answer(self, edit arrived: http.Arrived<Text>, steps: http.OrderSteps<Text>) -> http.Response {
    arrived.require_path()
    found = arrived.require_route()
    arrived.require_caller()

    method: Str = if found.method == "HEAD" { "GET" } else { found.method }
    route = "{method} {arrived.pattern(found)}"
    inputs = @catalog.inputs.get(route) else panic("add each route by add_read or add_write")
    require_known_query(arrived.request().target(), inputs.query_fields)
    if arrived.request().has_body() and not inputs.has_body {
      arrived.read_body(steps, max_body)
      require_empty(arrived.body())
    }

    arrived.run(steps, found)
  }
}

fn require_known_query(target: Str, known: [Text]) {
  query = target.cut('?').1 else return
  for field in url.parse_query(query) {
    if not known.has(field.name) { fail unknown_field(field.name) }
  }
}

fn require_empty(body: [u8]) {
  if body.is_empty() { return }
  fields = json.decode_strict<Map<Text, json.RawJson>>(body) catch _ {
    fail error.bad_request("Send no body, or an empty JSON object.")
  }

  if fields.keys().first() is some(name) { fail unknown_field(name) }
}

// This is worded as the library words an unknown field in a body.
fn unknown_field(name: Str) -> error.Error {
  error.with_field(error.bad_request("isn't a known field", code: "unknown_name"), name)
}
