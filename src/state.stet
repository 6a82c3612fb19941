// The stored records, and the rules that every change to them has to follow.
import server/saved_state
import server/store
import ./rejection { Rejection }
import ./signatures { Signature }
import ./words { Id, Name, Prose }

const max_requirements = 10_000

pub data Requirement { text: Prose, signed: Signature }

pub type State {
  signatures: Int = 0,
  pub readonly requirements: store.Table<Id, Requirement> = store.Table(),
}

pub State is store.Tables

pub const database = saved_state.Database<State>.new()

pub State is saved_state.Stored {
  // This runs after every change, and nothing is saved if a rule is broken.
  fn rules(before: State, after: State, edit tx: saved_state.Tx) {
    is_fixed = after.requirements.all_old_rows(before.requirements, _ => false)
    tx.guard_rule("what was registered is never changed or removed", is_fixed)
  }
}

pub fn State.sign(edit self, by: Name, at: Moment) -> Signature {
  @signatures += 1
  Signature { number: @signatures, by, at }
}

pub fn State.add_requirement(edit self, id: Id, text: Prose, signed: Signature) {
  if @requirements.has(id) { fail Rejection.exists }
  if @requirements.size() >= max_requirements { fail Rejection.full }
  @requirements.insert(id, Requirement { text, signed })
}
