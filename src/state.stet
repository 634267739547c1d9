// The stored data, and the rules that every change to it keeps. A change edits a draft, which is
// dropped if it fails. The parts in state/ have the changes and the queries, a topic to each.
part state/consent, state/pairing, state/steps, state/replies, state/schedule
part state/record, state/screens, state/trials, state/secrecy, state/validity

import sha256
import server/jobs
import server/saved_state
import server/store
import ./balance { Choice, Tally }
import ./conversation { Conversation, is_asked }
import ./events { delivered, Entry, Event, Line, Side }
import ./history { is_sound, is_step, stamped }
import ./message { Message }
import ./outages { Uptime }
import ./post { Post }
import ./situation { Situation }
import ./study { Study }

const study_key = 0

pub type VolunteerId = distinct Int
pub type ConversationId = distinct Int

pub data Seat { conversation: ConversationId, side: Side }

// Only a hash of the volunteer's code is kept, so the saved data lets nobody sign in.
pub data Volunteer {
  code_hash: [u8; 32],
  agreed_at: Moment? = none,  // the first time
  seat: Seat? = none,
  has_left: Bool = false,  // until they agree again
  departures: Int = 0,     // so that a connection can't miss one, however soon they're back
}

pub data VolunteerIndexes {
  code_hash: store.Index<[u8; 32]>,
  seat: store.Index<(ConversationId, Text)>,
}

pub VolunteerIndexes is store.Indexes<VolunteerId, Volunteer> {
  fn add_keys(edit self, _id: VolunteerId, volunteer: Volunteer) {
    @code_hash.add_unique(volunteer.code_hash)
    if volunteer.seat is some(seat) { @seat.add_unique((seat.conversation, seat.side.name)) }
  }
}

pub data ConversationIndexes { trial_due: store.Index<Moment>, exchange_ends: store.Due }

pub ConversationIndexes is store.Indexes<ConversationId, Conversation> {
  fn add_keys(edit self, _id: ConversationId, conversation: Conversation) {
    due = conversation.due() else return
    if conversation.phase is :asking(_) { @exchange_ends.add(due) } else { @trial_due.add(due) }
  }
}

pub type State {
  // This has one row. As a plain field, the study would be copied by every change.
  studies: store.Table<Int, Study> = store.Table(),
  pub readonly tally: Tally = Tally(0, 1),
  pub readonly volunteers: store.Table<VolunteerId, Volunteer, store.InMemory, VolunteerIndexes> =
    store.Table(),
  conversations: store.Table<ConversationId, Conversation, store.InMemory, ConversationIndexes> =
    store.Table(),

  // Each conversation's entries are numbered from 1.
  entries: store.Table<(ConversationId, Int), Entry> = store.Table(),
}

pub State is store.Tables

pub const database = saved_state.Database<State>.new()

pub State is saved_state.Stored {
  // This runs after every change, and nothing is saved if a rule is broken.
  fn rules(before: State, after: State, edit tx: saved_state.Tx) {
    only_with_consent = after.volunteers.all_changes(before.volunteers, (_, _, now) => {
      now?.seat is none or (now?.agreed_at is not none and now?.has_left == false)
    })

    kept_only_with_consent =
      tx.keeps_rule("only a volunteer who has agreed is in a conversation", only_with_consent)
    proved require kept_only_with_consent

    // A volunteer who moved to another seat would see what was hidden from them.
    volunteers_stay = after.volunteers.all_changes(before.volunteers, (_, was, now) => {
      earlier = was else return now?.agreed_at is none
      later = now else return false
      later.code_hash == earlier.code_hash
        and (earlier.agreed_at is none or later.agreed_at == earlier.agreed_at)
        and (earlier.seat is none or later.seat == earlier.seat)
    })

    kept_volunteers_stay = tx.keeps_rule(
      "a volunteer starts without consent, and keeps their code, consent and seat",
      volunteers_stay,
    )
    proved require kept_volunteers_stay

    record_is_fixed = after.entries.all_old_rows(before.entries, _ => false)
    kept_record_is_fixed =
      tx.keeps_rule("an entry in the record is never changed or removed", record_is_fixed)
    proved require kept_record_is_fixed

    if not tx.skips_proof {
      proved require if before.is_valid() { after.is_valid() }
    }
  }
}

// ## The study

// Returns false if it's too late for a different study. Once anyone has been invited, their consent
// and their conversations belong to the one that's saved.
pub fn State.adopt_study(edit self, study: Study) -> Bool {
  claim if (old self).is_valid() { @is_valid() }
  claim every anyone: VolunteerId { @has_same_consent(old self, anyone) }

  if @volunteers.size() > 0 { return @study() == study }
  @studies.put(study_key, study)
  @tally = Tally(study.conditions.size, study.max_lead)
  true
}

pub fn State.study(self) -> Study {
  @studies.get(study_key) else panic("main saves the study before it listens")
}
