// The stored data. Its tables are private to this module, which has three more parts: access.stet
// says who may see what, changes.stet has each change that can be made, and rules.stet has what
// every change must keep true.
part access, changes, rules

import error
import server/http
import server/saved_state { Tx }
import server/store
import ./paging { Paging }

// `rank` is the number that the server library knows a role by. It gives 0 to a change that has no
// caller, so no role has that.
pub table Role | rank: Int {
  visitor      | 1
  holder       | 2
  harbormaster | 3
}

pub type Name = Text
  where not it.is_blank() and it.size <= 320, "must not be blank, or over 320 bytes"

// The harbormaster's token is a setting, so nobody is registered with that role.
pub type RegisteredRole = Role where it != :harbormaster, "must be visitor or holder"

// `token_hash` is none once their token has been withdrawn.
pub data Person { name: Name, role: RegisteredRole, token_hash: Text? }

data PersonIndexes { token_hash: store.Index<Text> }

PersonIndexes is store.Indexes<Text, Person> {
  fn add_keys(edit self, _id: Text, person: Person) {
    if person.token_hash is some(hash) { @token_hash.add_unique(hash) }
  }
}

pub type State { people: store.Table<Text, Person, store.InMemory, PersonIndexes> = store.Table() }

pub State is store.Tables

pub const database = saved_state.Database<State>.new()
