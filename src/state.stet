// The stored data. Its tables are private to this module, which has three more parts: access.stet
// says who may see what, changes.stet has each change that can be made, and rules.stet has what
// every change must keep true.
part access, changes, rules

import error
import server/saved_state { Tx }
import server/store

// `rank` is the number that the server library knows a role by. It gives 0 to a change that has no
// caller, so no role has that.
pub table Role | rank: Int {
  visitor      | 1
  holder       | 2
  harbormaster | 3
}

pub type Name = Text
  where not it.is_blank() and it.size <= 320, "must not be blank, or over 320 bytes"

// The harbormaster's token is a setting, so nobody is registered with that role.
pub type RegisteredRole = Role where it != :harbormaster, "must be visitor or holder"

pub data Person { name: Name, role: RegisteredRole, token_hash: Text }

data PersonIndexes { token_hash: store.Index<Text> }

PersonIndexes is store.Indexes<Text, Person> {
  fn add_keys(edit self, _id: Text, person: Person) { @token_hash.add_unique(person.token_hash) }
}

pub type State { people: store.Table<Text, Person, store.InMemory, PersonIndexes> = store.Table() }

pub State is store.Tables

pub const database = saved_state.Database<State>.new()
