// The routes by which the harbormaster registers people and issues their tokens.
import codec
import json { Json }
import server/auth
import server/http { Created, Reply, Request, Response, Staff }
import ./paging { Listing, Paging }
import ./routing { Routes }
import ./state { database, Name, Person, RegisteredRole }

pub fn add_routes(edit routes: any Routes of Text) {
  routes.add_write("POST /people", register)
  routes.add_read("GET /people", list)
  routes.add_write("POST /people/:id/token", replace_token)
  routes.add_write("DELETE /people/:id/token", withdraw_token)
}

data PersonView is Json { id: Text, name: Text, role: RegisteredRole, has_token: Bool }

fn view(id: Str, person: Person) -> PersonView {
  PersonView { id, name: person.name, role: person.role, has_token: person.token_hash is not none }
}

data NewPerson is Json { name: Name, role: RegisteredRole }

// This reply is the only place where the token is ever shown.
fn register(caller: Staff<Text>, request: Request, new: NewPerson) -> Response {
  token = auth.new_token()
  person = Person { name: new.name, role: new.role, token_hash: codec.hex(token.hash) }
  response = database.write(request, caller, (state, tx) => {
    id = state.register(edit tx, person)
    Created(view(id, person)).respond()
  })

  response.with_token("token", token)
}

fn list(caller: Staff<Text>, request: Request, paging: Paging) -> Listing<PersonView> {
  page = database.read(request, state => state.people_page(caller, paging))
  Listing { items: page.items.map(((id, person)) => view(id, person)), next: page.next }
}

fn replace_token(caller: Staff<Text>, request: Request, id: Str) -> Response {
  token = auth.new_token()
  token_hash = codec.hex(token.hash)
  response = database.write(request, caller, (state, tx) => {
    Created(view(id, state.set_token(tx, id, token_hash))).respond()
  })

  response.with_token("token", token)
}

fn withdraw_token(caller: Staff<Text>, request: Request, id: Str) -> Response {
  database.write(request, caller, (state, tx) => {
    _ = state.set_token(tx, id, none)
    http.empty(204)
  })
}
