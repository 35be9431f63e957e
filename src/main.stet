// A marina's sublet desk: berth holders release empty nights, and visiting skippers book them.
//
// NOTES.md lists what must never happen. `State.rules` in rules.stet refuses any change that would
// do one of those things, whichever route makes it, and access.stet says who may see what.

import codec
import cores
import keys { Keys }
import runs
import settings
import system
import server/auth
import server/config
import server/http
import server/saved_state
import ./berths
import ./health
import ./marina
import ./nights
import ./people
import ./requests
import ./routing { Catalog, Routes }
import ./state { database, Role }
import ./stays
import ./vacancies

fn add_routes(edit routes: any Routes of Text) {
  marina.add_routes(edit routes)
  people.add_routes(edit routes)
  berths.add_routes(edit routes)
  nights.add_routes(edit routes)
  vacancies.add_routes(edit routes)
  stays.add_routes(edit routes)
}

fn catalog_routes() -> Catalog {
  var catalog = Catalog {}
  runs.scope(() => add_routes(edit catalog))  // Handlers need a scope, though none runs here.
  catalog
}

// The harbormaster's token is a setting. Everyone else's was issued by the harbormaster, and only
// its hash is stored.
fn sign_in(harbormaster_token: keys.Key, request: http.SignInRequest) -> auth.SignIn<Text> {
  proof = auth.verify_key("harbormaster", request.bearer(), harbormaster_token) catch e {
    return auth.key_unavailable(e)
  }

  if proof is not none { return auth.by_proof(proof, Role.harbormaster.number) }

  auth.by_hash(request.bearer(), hash => {
    (id, role) = database.state().token_owner(codec.hex(hash)) else return :unknown
    :found(id, role.number)
  })
}

fn read_harbormaster_token() -> keys.Key {
  token =
    Keys.get("HARBORMASTER_TOKEN") else fail settings.invalid("HARBORMASTER_TOKEN", "is required")
  if not keys.has_min_size(token, 16) {
    fail settings.invalid("HARBORMASTER_TOKEN", "must have at least 16 characters")
  }

  token
}

fn main() {
  system.private_file_modes()  // so that this machine's other users can't read what it saves
  host = settings.host("HOST") else "127.0.0.1"
  port = settings.port("PORT") else 8080
  harbormaster_token = read_harbormaster_token()
  http_config = http.Config {
    max_body: requests.max_body,
    staff_role: Role.harbormaster.number,
    logged_params: ["id", "name"],
  }

  // Check the settings first, since opening the data may upgrade it, and that can't be undone.
  http_config.validate(host)
  with saved_state.Store = database.open(), health.Saving = health.SavingStatus() {
    known_fields_only = requests.KnownFieldsOnly { catalog: catalog_routes() }
    cores.each(config.core_count(port), _ => {
      http.serve(
        host,
        port,
        http_config,
        request => sign_in(harbormaster_token, request),
        health.note_and_reply,
        router => {
          add_routes(edit router)
          health.add_check(edit router)
        },
        store: database.upkeep(),
        order: known_fields_only,
      )
    })
  }
}
