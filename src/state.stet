// The stored data, and the changes that can be made to it. A change edits a draft, which is dropped
// if it fails.
import sha256
import server/saved_state
import server/store

pub type VolunteerId = distinct Int

// Only a hash of the volunteer's code is kept, so the saved data lets nobody sign in.
pub data Volunteer { code_hash: [u8; 32] }
pub data VolunteerIndexes { code_hash: store.Index<[u8; 32]> }

pub VolunteerIndexes is store.Indexes<VolunteerId, Volunteer> {
  fn add_keys(edit self, _id: VolunteerId, volunteer: Volunteer) {
    @code_hash.add_unique(volunteer.code_hash)
  }
}

pub type State {
  pub readonly volunteers: store.Table<VolunteerId, Volunteer, store.InMemory, VolunteerIndexes> =
    store.Table(),
}

pub State is store.Tables

pub const database = saved_state.Database<State>.new()

pub State is saved_state.Stored {
  // This runs after every change, and nothing is saved if a rule is broken.
  fn rules(_before: State, _after: State, edit _tx: saved_state.Tx) {}
}

// ## Volunteers

pub fn State.invite(edit self, code: Str) -> VolunteerId {
  id = VolunteerId(@volunteers.size() + 1)
  @volunteers.insert(id, Volunteer { code_hash: sha256.sha256(code) })
  id
}

pub fn State.volunteer_with_code(self, code: Str) -> VolunteerId? {
  (id, _) = try @volunteers.find(it => it.code_hash, sha256.sha256(code))
  id
}
