// The routes by which the harbormaster registers people and issues their tokens.
import codec
import json { Json }
import server/auth
import server/http { Created, Reply, Request, Response, Staff }
import server/verbs { Verbs }
import ./state { database, Name, Person, RegisteredRole }

pub fn add_routes(edit router: http.Router<Text>) { router.write("POST /people", register) }

data PersonView is Json { id: Text, name: Text, role: RegisteredRole }

data NewPerson is Json { name: Name, role: RegisteredRole }

// This reply is the only place where the token is ever shown.
fn register(caller: Staff<Text>, request: Request, new: NewPerson) -> Response {
  token = auth.new_token()
  person = Person { name: new.name, role: new.role, token_hash: codec.hex(token.hash) }
  response = database.write(request, caller, (state, tx) => {
    id = state.register(edit tx, person)
    Created(PersonView { id, name: person.name, role: person.role }).respond()
  })

  response.with_token("token", token)
}
