// The stored data, and the changes that can be made to it. A change edits a draft, which is dropped
// if it fails.
part replies, secrecy, trials, validity

import sha256
import server/saved_state
import server/store
import ./balance { Choice, Tally }
import ./conversation { Conversation }
import ./events { delivered, Entry, Event, Line, Side }
import ./history { is_sound, is_step, stamped }
import ./message { Message }
import ./outages { Uptime }
import ./post { Post }
import ./situation { Situation }
import ./study { Study }

const study_key = 0
const max_entries = 10_000  // A conversation is ended once its record is this long.

pub type VolunteerId = distinct Int
pub type ConversationId = distinct Int

pub type Refusal =
  | no_such_volunteer
  | no_such_conversation
  | same_volunteer
  | not_agreed
  | volunteer_left
  | already_paired

pub data Seat { conversation: ConversationId, side: Side }

// Only a hash of the volunteer's code is kept, so the saved data lets nobody sign in.
pub data Volunteer {
  code_hash: [u8; 32],
  agreed_at: Moment? = none,  // the first time
  seat: Seat? = none,
  has_left: Bool = false,  // until they agree again
  departures: Int = 0,     // so that a connection can't miss one, however soon they're back
}

pub data VolunteerIndexes {
  code_hash: store.Index<[u8; 32]>,
  seat: store.Index<(ConversationId, Text)>,
}

pub VolunteerIndexes is store.Indexes<VolunteerId, Volunteer> {
  fn add_keys(edit self, _id: VolunteerId, volunteer: Volunteer) {
    @code_hash.add_unique(volunteer.code_hash)
    if volunteer.seat is some(seat) { @seat.add_unique((seat.conversation, seat.side.name)) }
  }
}

pub data ConversationIndexes { trial_due: store.Index<Moment>, exchange_ends: store.Due }

pub ConversationIndexes is store.Indexes<ConversationId, Conversation> {
  fn add_keys(edit self, _id: ConversationId, conversation: Conversation) {
    due = conversation.due() else return
    if conversation.phase is :asking(_) { @exchange_ends.add(due) } else { @trial_due.add(due) }
  }
}

pub type State {
  // This has one row. As a plain field, the study would be copied by every change.
  studies: store.Table<Int, Study> = store.Table(),
  pub readonly tally: Tally = Tally(0, 1),
  pub readonly volunteers: store.Table<VolunteerId, Volunteer, store.InMemory, VolunteerIndexes> =
    store.Table(),
  conversations: store.Table<ConversationId, Conversation, store.InMemory, ConversationIndexes> =
    store.Table(),

  // Each conversation's entries are numbered from 1.
  entries: store.Table<(ConversationId, Int), Entry> = store.Table(),
}

pub State is store.Tables

pub const database = saved_state.Database<State>.new()

pub State is saved_state.Stored {
  // This runs after every change, and nothing is saved if a rule is broken.
  fn rules(before: State, after: State, edit tx: saved_state.Tx) {
    only_with_consent = after.volunteers.all_changes(before.volunteers, (_, _, now) => {
      now?.seat is none or (now?.agreed_at is not none and now?.has_left == false)
    })

    kept_only_with_consent =
      tx.keeps_rule("only a volunteer who has agreed is in a conversation", only_with_consent)
    proved require kept_only_with_consent

    // A volunteer who moved to another seat would see what was hidden from them.
    volunteers_stay = after.volunteers.all_changes(before.volunteers, (_, was, now) => {
      earlier = was else return now?.agreed_at is none
      later = now else return false
      later.code_hash == earlier.code_hash
        and (earlier.agreed_at is none or later.agreed_at == earlier.agreed_at)
        and (earlier.seat is none or later.seat == earlier.seat)
    })

    kept_volunteers_stay = tx.keeps_rule(
      "a volunteer starts without consent, and keeps their code, consent and seat",
      volunteers_stay,
    )
    proved require kept_volunteers_stay

    record_is_fixed = after.entries.all_old_rows(before.entries, _ => false)
    kept_record_is_fixed =
      tx.keeps_rule("an entry in the record is never changed or removed", record_is_fixed)
    proved require kept_record_is_fixed

    if not tx.skips_proof {
      proved require if before.is_valid() { after.is_valid() }
    }
  }
}

// ## The study

// Returns false if it's too late for a different study. Once anyone has been invited, their consent
// and their conversations belong to the one that's saved.
pub fn State.adopt_study(edit self, study: Study) -> Bool {
  claim if (old self).is_valid() { @is_valid() }
  claim every anyone: VolunteerId { @has_same_consent(old self, anyone) }

  if @volunteers.size() > 0 { return @study() == study }
  @studies.put(study_key, study)
  @tally = Tally(study.conditions.size, study.max_lead)
  true
}

pub fn State.study(self) -> Study {
  @studies.get(study_key) else panic("main saves the study before it listens")
}

// ## Volunteers

pub fn State.invite(edit self, code: Str) -> VolunteerId {
  claim if (old self).is_valid() { @is_valid() }
  claim every anyone: VolunteerId { @has_same_consent(old self, anyone) }

  id = VolunteerId(@volunteers.size() + 1)
  @volunteers.insert(id, Volunteer { code_hash: sha256.sha256(code) })
  prove every seat: Seat {
    if (old self).has_sitter(seat) { @has_sitter(seat) }
  }

  id
}

pub fn State.volunteer_with_code(self, code: Str) -> VolunteerId? {
  (id, _) = try @volunteers.find(it => it.code_hash, sha256.sha256(code))
  id
}

pub fn State.has_agreed(self, id: VolunteerId) -> Bool {
  @volunteers.get(id) is some(volunteer)
    and volunteer.agreed_at is not none
    and not volunteer.has_left
}

// A volunteer's time on one connection, which lasts until they next leave.
pub data Visit { id: VolunteerId, departures: Int }

pub fn State.visit(self, id: VolunteerId) -> Visit {
  claim result.id == id

  volunteer = @volunteers.get(id) else panic("the id is from a code")
  Visit { id, departures: volunteer.departures }
}

pub fn State.has_left_during(self, visit: Visit) -> Bool { @visit(visit.id) != visit }

// This does nothing on a connection from before they left, which is about to be told that they
// have.
pub fn State.agree(edit self, visit: Visit, now: Moment) {
  claim if (old self).is_valid() { @is_valid() }
  claim every anyone: VolunteerId { anyone == visit.id or @has_same_consent(old self, anyone) }

  if @has_agreed(visit.id) or @has_left_during(visit) { return }
  _ = @volunteers.update(visit.id, volunteer => {
    volunteer.agreed_at = volunteer.agreed_at else now
    volunteer.has_left = false
  })
}

// A volunteer who was waiting may have been paired just now, and then this ends that conversation.
pub fn State.leave(edit self, id: VolunteerId, now: Moment) {
  claim if (old self).is_valid() { @is_valid() }
  claim every anyone: VolunteerId { anyone == id or @has_same_consent(old self, anyone) }
  claim if (old @volunteers).row(id)?.seat is some(seat) {
    @is_over(seat.conversation) and @has_same_consent(old self, id)
  } else {
    not @has_consent(id)
  }

  if @seat(id) is some(seat) { return @end(seat.conversation, now) }
  if not @has_agreed(id) { return }
  _ = @volunteers.update(id, volunteer => {
    volunteer.has_left = true
    volunteer.departures += 1
  })
}

pub fn State.seat(self, id: VolunteerId) -> Seat? {
  claim result == @volunteers.row(id)?.seat

  @volunteers.get(id)?.seat
}

pub fn State.volunteer_in(self, seat: Seat) -> VolunteerId {
  (id, _) = @volunteers.find(it => it.seat, (seat.conversation, seat.side.name))
    else panic("both sides of a conversation are volunteers")
  id
}

// ## Conversations

pub fn State.pair(edit self, a: VolunteerId, b: VolunteerId) -> ConversationId {
  claim if succeeds and (old self).is_valid() { @is_valid() }
  claim if succeeds { (old self).has_consent(a) and (old self).has_consent(b) }
  claim every anyone: VolunteerId { @has_same_consent(old self, anyone) }

  if a == b { fail Refusal.same_volunteer }
  conversation = ConversationId(@conversations.size() + 1)
  @give_seat(a, Seat { conversation, side: :a })
  @give_seat(b, Seat { conversation, side: :b })
  @conversations.insert(conversation, Conversation(@study().pace))
  prove @sits_with_consent(a, Seat { conversation, side: :a })
  prove @sits_with_consent(b, Seat { conversation, side: :b })
  prove every id: VolunteerId {
    if id != a and id != b { @volunteers.row(id) == (old @volunteers).row(id) }
  }

  prove every seat: Seat {
    if (old self).has_sitter(seat) { @has_sitter(seat) }
  }

  prove if (old self).seats_are_apart() {
    every id: VolunteerId {
      (old @volunteers).row(id)?.seat?.conversation != conversation
    }
  }

  prove if (old self).seats_are_apart() { @seats_are_apart() }
  prove if (old self).both_sides_agreed() { @both_sides_agreed() }
  conversation
}

fn State.give_seat(edit self, id: VolunteerId, seat: Seat) {
  volunteer = @volunteers.get(id) else fail Refusal.no_such_volunteer
  if volunteer.agreed_at is none { fail Refusal.not_agreed }
  if volunteer.has_left { fail Refusal.volunteer_left }

  // After one conversation, a volunteer knows what to look for.
  if volunteer.seat is not none { fail Refusal.already_paired }
  @volunteers.put(id, Volunteer { ..volunteer, seat })
}

pub fn State.check_conversation(self, id: ConversationId) {
  if not @conversations.has(id) { fail Refusal.no_such_conversation }
}

fn State.conversation(self, id: ConversationId) -> Conversation {
  @conversations.get(id) else panic("the id is from a seat or has been checked")
}

// Returns the number of entries in a conversation's record, and whether there will be no more.
pub fn State.progress(self, id: ConversationId) -> (Int, Bool) {
  claim result.1 == @is_over(id)

  (@entry_count(id), @conversation(id).phase is :over)
}

// Returns false if the conversation is already over.
pub fn State.say(edit self, seat: Seat, post: Post, situation: Situation, now: Moment) -> Bool {
  claim if (old self).is_valid() { @is_valid() }
  claim @only_adds_to(old self)

  // A message is refused only after the end. Any other is saved, in a new entry that its sender
  // sees.
  claim result == not (old self).is_over(seat.conversation)
  claim if result and (old self).is_valid() { @has_new_line(old self, seat, post) }

  // Nothing that's already due is left for the timer.
  claim not @is_due(seat.conversation, situation.uptime, now)

  claim before State.advance(_, _, given, time) { given == situation and time == now }

  // If the timer is late, an exchange whose time is up mustn't hold this message.
  id = seat.conversation
  if @conversation(id).would_hold(seat.side) { @advance(id, situation, now) }
  if not @add_message(seat, post, now) { return false }

  // If this waited for the timer, another message could get in first.
  @advance(id, situation, now)
  if @entry_count(id) >= max_entries { @end(id, now) }
  true
}

fn State.add_message(edit self, seat: Seat, post: Post, now: Moment) -> Bool {
  claim if (old self).is_valid() { @is_valid() }
  claim @only_adds_to(old self)
  claim result == not (old self).is_over(seat.conversation)
  claim if result and (old self).is_valid() { @has_new_line(old self, seat, post) }
  claim @is_over(seat.conversation) == (old self).is_over(seat.conversation)

  var conversation = @conversation(seat.conversation)
  if conversation.phase is :over { return false }
  events = conversation.say(seat.side, post, now)
  spec count = @entry_count(seat.conversation)
  @record(seat.conversation, conversation, events, now)
  prove record_of(@entries, seat.conversation)[count] == Entry { at: now, event: events[0] }

  true
}

pub fn State.end(edit self, id: ConversationId, now: Moment) {
  claim if (old self).is_valid() { @is_valid() }
  claim @only_adds_to(old self) and @is_over(id)

  var conversation = @conversation(id)
  events = conversation.end()
  @record(id, conversation, events, now)
}

// Begins a trial or ends an exchange, if one of those is due.
pub fn State.advance(edit self, id: ConversationId, situation: Situation, now: Moment) {
  claim if (old self).is_valid() { @is_valid() }
  claim @only_adds_to(old self)
  spec uptime = situation.uptime
  claim not @is_due(id, uptime, now) and @is_over(id) == (old self).is_over(id)
  claim @outlasts_outage(old self, id, now - uptime.resumed_at)

  // A freeze of 2 s that the pulse is too old to know of doesn't end an exchange either.
  claim if now - uptime.pulse_at >= 2s {
    @outlasts_outage(old self, id, uptime.pulse_at - uptime.resumed_at)
  }

  // Nothing is asked, recorded or counted for a volunteer who has no connection.
  claim if (old @conversations).row(id) is some(chat)
      and chat.phase is :talking(some(cue))
      and situation.connected_since(cue.side) is none {
    @tally == old @tally and record_of(@entries, id) == record_of(old @entries, id)
  }

  var conversation = @conversation(id)
  if not conversation.is_due(situation.uptime, now) { return }
  study = @study()
  events = conversation.advance(study, edit @tally, situation, now)

  // The tally has gone up by just the trials that are about to be recorded.
  prove every i in 0..@tally.counts.size {
    @tally.counts[i] == (old @tally).counts[i] + events.count(event => is_trial_of(event, i))
  }

  // Neither of these looks at the tally.
  prove if (old self).is_valid() { @records_are_sound() and @seats_are_right() }
  @record(id, conversation, events, now)
}

pub fn State.exchange_ends(self) -> store.Times<ConversationId> {
  @conversations.times(it => it.exchange_ends)
}

pub type Timer = trial | exchange_end

pub fn State.due_by(self, timer: Timer, now: Moment) -> List<ConversationId> {
  @waiting_for(timer).through(now).keys()
}

pub fn State.next_due(self, timer: Timer, except: Set<ConversationId>) -> Moment? {
  for row in @waiting_for(timer) {
    if not except.has(row.key()) { return row.value().due() }
  }

  none
}

type Waiting = store.Iter<ConversationId, Conversation, store.InMemory, store.ByIndex<Moment>>

// The conversations that a timer has yet to check, soonest first.
fn State.waiting_for(self, timer: Timer) -> Waiting {
  match timer {
    :trial => @conversations.all_by(it => it.trial_due)
    :exchange_end => @conversations.all_by(it => it.exchange_ends.index)
  }
}

// ## The record

type Entries = store.Table<(ConversationId, Int), Entry>

// Saves a conversation after a step, along with that step's events.
fn State.record(
  edit self,
  id: ConversationId,
  take conversation: Conversation,
  events: [Event],
  now: Moment,
) {
  proved require @conversations.row(id) is not none
  proved require if @conversations.row(id) is some(before)
      and @studies.row(study_key) is some(study) {
    is_step(before, conversation, events, study, now)
  }

  claim if (old self).records_are_sound() { @records_are_sound() }
  claim @only_adds_to(old self) and adds_trials(@entries, old @entries, events)
  claim if (old self).seats_are_right() { @seats_are_right() }
  claim @conversations.row(id) is some(saved) and identical(saved, old conversation)
  claim is_appended(@entries, old @entries, id, stamped(events, now))

  proof if @records_are_sound()
      and @conversations.row(id) is some(before)
      and @studies.row(study_key) is some(study) {
    history.step_keeps_sound(before, conversation, record_of(@entries, id), events, study, now)
  }

  @conversations.put(id, conversation)
  append_all(edit @entries, id, events, now)
}

fn append_all(edit entries: Entries, id: ConversationId, events: [Event], now: Moment) {
  claim keeps_entries(entries, old entries) and adds_trials(entries, old entries, events)
  claim if is_numbered(old entries) { is_numbered(entries) }
  claim is_appended(entries, old entries, id, stamped(events, now))

  for event in events { append(edit entries, id, Entry { at: now, event }) }
}

fn append(edit entries: Entries, id: ConversationId, entry: Entry) {
  claim keeps_entries(entries, old entries) and adds_trials(entries, old entries, [entry.event])
  claim if is_numbered(old entries) { is_numbered(entries) }
  claim is_appended(entries, old entries, id, [entry])

  entries.insert((id, entries.count_under(id) + 1), entry)
}

pub fn State.entry_count(self, id: ConversationId) -> Int { @entries.count_under(id) }

fn State.entry(self, id: ConversationId, number: Int) -> Entry {
  @entries.get((id, number)) else panic("a record has no gaps")
}

fn numbers_between(after: Int, through: Int) -> List<Int> {
  List.filled_by(max(through - after, 0), i => after + 1 + i)
}

// What a volunteer is sent, while they talk, of the entries above `after` and up to `through`.
pub fn State.screen(self, seat: Seat, after: Int, through: Int) -> Text {
  numbers_between(after, through).map(number => @line_for(seat, number)).join("")
}

fn State.line_for(self, seat: Seat, number: Int) -> Text {
  // Not even an empty line is sent for the partner's exchange.
  claim if @entries.row((seat.conversation, number)) is some(entry)
      and entry.event is :question(side, _, _) | :answer(side, _) | :acknowledgement(side, _)
      and side != seat.side {
    result == ""
  }

  "{@entry(seat.conversation, number).event.seen_by(seat.side) else return ""}\n"
}

pub fn State.entries_between(
  self,
  id: ConversationId,
  after: Int,
  through: Int,
) -> List<(Int, Entry)> {
  // A debrief or an export gets each of these entries once and in order, and no others.
  claim result.size == max(through - after, 0)
  claim every i, (number, entry) in result {
    number == after + 1 + i and @entries.row((id, number)) == entry
  }

  numbers_between(after, through).map(number => (number, @entry(id, number)))
}
