// Who is asking, and what they may see. Routes get every row from these functions, and don't test
// the caller themselves.
part of state

// Only this module can make one, so a route can't ask as someone else.
pub check Viewer { id: Text, rank: Int }

// Who a change is for. This comes from `tx` and not from the route, since the rules go by `tx`.
fn writer_for(tx: Tx) -> Viewer { Viewer { id: tx.user_id, rank: tx.role } }

fn Viewer.has_role(self, role: Role) -> Bool { @rank == role.rank }

fn Viewer.require_role(self, role: Role) {
  if not @has_role(role) {
    fail error.forbidden("Only a {role} may do this.", code: "wrong_role")
  }
}

// ## People

// Returns the id and the role of whoever was issued the token that has this hash.
pub fn State.token_owner(self, token_hash: Str) -> (Text, Role)? {
  (id, person) = try @people.find(it => it.token_hash, token_hash)
  (id, person.role)
}

pub fn State.people_page(
  self,
  _staff: http.Staff<Text>,
  paging: Paging,
) -> store.Page<(Text, Person)> {
  @people.all().page<(Text, Person)>(paging.cursor, paging.limit, (id, person) => (id, person))
}
