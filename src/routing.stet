// How a route is added. Its handler's parameters are the only statement of what it takes.
//
// requests.stet has to know that before a route runs, and the library's router doesn't say. So main
// adds the routes twice: to a `Catalog`, which notes what each takes, and to the router.
import error
import format
import server/http { Input, Reply }
import server/verbs { Caller, Route, Verbs }

// Use `add_read` and `add_write`, since the library's `read` and `write` skip the catalog.
pub trait Routes: Verbs { note(edit self, route: Str, take inputs: Inputs) }

// Adds a route that saves nothing. `C` is the handler's caller, and `A` has its other parameters.
pub fn Routes.add_read<C: Caller<Self.Id>, A: record of Input + Parameter, R: Reply>(
  edit self,
  route: Route<http.Reads, Self.Id, C, A, R>,
  handler: fn(C, ..A) -> R fails error.Error,
) {
  from handler

  @note(route.text(), inputs_of<A>())
  @read(route, handler)
}

// The same, for a route that may save.
pub fn Routes.add_write<C: Caller<Self.Id>, A: record of Input + Parameter, R: Reply>(
  edit self,
  route: Route<http.Writes, Self.Id, C, A, R>,
  handler: fn(C, ..A) -> R fails error.Error,
) {
  from handler

  @note(route.text(), inputs_of<A>())
  @write(route, handler)
}

// A router serves its routes, and notes nothing.
pub http.Router<Id: Copy + Owned> is Routes {
  fn note(edit self, _route: Str, take _inputs: Inputs) {}
}

// What each route takes, under its method and path, such as "GET /stays/:id". It serves nothing.
pub data Catalog { inputs: Map<Text, Inputs> = Map() }

pub Catalog is Routes, Verbs {
  fn note(edit self, route: Str, take inputs: Inputs) { @inputs[route] = inputs }
  fn add(edit self, _serve: fn(edit http.Router<Text>)) {}
}

pub data Inputs { query_fields: List<Text> = [], has_body: Bool = false }

fn inputs_of<A: record of Input + Parameter>() -> Inputs {
  var inputs = Inputs {}
  for _<P> in A {
    for field in P.query_fields { inputs.query_fields.push(field) }
    if P.source is :body { inputs.has_body = true }
  }

  inputs
}

// A handler's parameter. It only has query fields if it's an `http.Query`.
pub trait Parameter { const query_fields: [Str] }

every http.Query is Parameter {
  query_fields = format.names_of<Self, http.InQuery>()
}

every other type is Parameter {
  query_fields = []
}
