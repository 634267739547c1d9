// The stored data, and the changes that can be made to it. A change edits a draft, which is dropped
// if it fails.
import sha256
import server/saved_state
import server/store
import ./study { Study }

const study_key = 0

pub type VolunteerId = distinct Int

// Only a hash of the volunteer's code is kept, so the saved data lets nobody sign in.
pub data Volunteer { code_hash: [u8; 32], agreed_at: Moment? = none }
pub data VolunteerIndexes { code_hash: store.Index<[u8; 32]> }

pub VolunteerIndexes is store.Indexes<VolunteerId, Volunteer> {
  fn add_keys(edit self, _id: VolunteerId, volunteer: Volunteer) {
    @code_hash.add_unique(volunteer.code_hash)
  }
}

pub type State {
  // This has one row. As a plain field, the study would be copied by every change.
  studies: store.Table<Int, Study> = store.Table(),
  pub readonly volunteers: store.Table<VolunteerId, Volunteer, store.InMemory, VolunteerIndexes> =
    store.Table(),
}

pub State is store.Tables

pub const database = saved_state.Database<State>.new()

pub State is saved_state.Stored {
  // This runs after every change, and nothing is saved if a rule is broken.
  fn rules(_before: State, _after: State, edit _tx: saved_state.Tx) {}
}

// ## The study

// Returns false if it's too late for a different study. Once anyone has been invited, their consent
// and their conversations belong to the one that's saved.
pub fn State.adopt_study(edit self, study: Study) -> Bool {
  if @volunteers.size() > 0 { return @study() == study }
  @studies.put(study_key, study)
  true
}

pub fn State.study(self) -> Study {
  @studies.get(study_key) else panic("main saves the study before it listens")
}

// ## Volunteers

pub fn State.invite(edit self, code: Str) -> VolunteerId {
  id = VolunteerId(@volunteers.size() + 1)
  @volunteers.insert(id, Volunteer { code_hash: sha256.sha256(code) })
  id
}

pub fn State.volunteer_with_code(self, code: Str) -> VolunteerId? {
  (id, _) = try @volunteers.find(it => it.code_hash, sha256.sha256(code))
  id
}

pub fn State.has_agreed(self, id: VolunteerId) -> Bool {
  @volunteers.get(id)?.agreed_at is not none
}

pub fn State.agree(edit self, id: VolunteerId, now: Moment) {
  if @has_agreed(id) { return }
  _ = @volunteers.update(id, volunteer => { volunteer.agreed_at = now })
}
