// Each change that can be made to the State. One that's refused fails with the error to send.
part of state

// ## People

// Returns the new person's id.
pub fn State.register(edit self, edit tx: Tx, take person: Person) -> Text {
  writer_for(tx).require_role(:harbormaster)
  id = tx.new_id()
  @people.insert(id, person)
  id
}
