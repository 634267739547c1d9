// What's true of the saved data as a whole. `State.rules` proves that every change keeps it true.
// None of this runs.
part of state

// A conversation's entries, in order.
spec fn record_of(entries: Entries, id: ConversationId) -> [Entry] {
  opaque

  claim result.size == entries.count_in(:under(id))
  claim every i in 0..result.size { result[i] == entry_at(entries, id, i + 1) }

  range_list(0, entries.count_in(:under(id))).map(i => entry_at(entries, id, i + 1))
}

spec fn entry_at(entries: Entries, id: ConversationId, number: Int) -> Entry {
  missing = Entry { at: Moment.epoch(), event: :ended }
  if 1 <= number <= Int.max_value() { entries.row((id, number)) else missing } else { missing }
}

// Each entry is in its conversation's `record_of`, which has no gaps.
spec fn is_numbered(entries: Entries) -> Bool {
  every id: ConversationId {
    every number: Int {
      (entries.row((id, number)) is not none) == (1 <= number <= entries.count_in(:under(id)))
    }
  }
}

// Whether `entries` is `before` with `added` at the end of one conversation's record.
spec fn is_appended(entries: Entries, before: Entries, id: ConversationId, added: [Entry]) -> Bool {
  record_of(entries, id) == record_of(before, id) + added and every other: ConversationId {
    if other != id { record_of(entries, other) == record_of(before, other) }
  }
}

spec fn keeps_entries(entries: Entries, before: Entries) -> Bool {
  every key: (ConversationId, Int) {
    if before.row(key) is not none { entries.row(key) == before.row(key) }
  }
}

// Whether the volunteers, and the entries that there were, are as they were.
spec fn State.only_adds_to(self, before: State) -> Bool {
  identical(@volunteers, before.volunteers) and keeps_entries(@entries, before.entries)
}

// Whether a volunteer has agreed, and hasn't left since.
spec fn State.has_consent(self, id: VolunteerId) -> Bool {
  @volunteers.row(id)?.agreed_at is not none and @volunteers.row(id)?.has_left == false
}

spec fn State.has_same_consent(self, before: State, id: VolunteerId) -> Bool {
  @volunteers.row(id)?.agreed_at == before.volunteers.row(id)?.agreed_at
    and @has_consent(id) == before.has_consent(id)
}

spec fn State.is_over(self, id: ConversationId) -> Bool {
  @conversations.row(id) is some(chat) and chat.phase is :over
}

spec fn State.has_question_open(self, seat: Seat) -> Bool {
  @conversations.row(seat.conversation) is some(chat) and is_asked(chat, seat.side)
}

spec fn State.is_due(self, id: ConversationId, uptime: Uptime, now: Moment) -> Bool {
  @conversations.row(id) is some(chat) and chat.is_due(uptime, now)
}

// **Outages.** However long the relay was down or frozen, an exchange that isn't full stays open
// until the relay has been up for the whole of one of its waits.
spec fn State.outlasts_outage(self, before: State, id: ConversationId, up_for: Duration) -> Bool {
  chat = before.conversations.row(id) else return true
  :asking(exchange) = chat.phase else return true
  (@conversations.row(id) is some(later) and later.phase is :asking(_))
    or exchange.held.size >= 100
    or (exchange.held.size > 0 and up_for >= chat.pace.max_hold)
    or (exchange.last_answer_at is not none and up_for >= chat.pace.answer_pause)
}

// Whether an entry that `before` didn't have shows `post` to this seat as their own, and is an
// answer if they were being asked.
spec fn State.has_new_line(self, before: State, seat: Seat, post: Post) -> Bool {
  any number: Int {
    before.entries.row((seat.conversation, number)) is none
      and @entries.row((seat.conversation, number)) is some(entry)
      and entry.event.seen_by(seat.side) == some(:you(post))
      and (entry.event is :answer(_, _) or not before.has_question_open(seat))
  }
}

spec fn State.records_are_sound(self) -> Bool {
  is_numbered(@entries) and every id: ConversationId {
    if @conversations.row(id) is some(chat) {
      @volunteers.size() > 0
        and @studies.row(study_key) is some(study)
        and is_sound(chat, record_of(@entries, id), study)
    } else {
      record_of(@entries, id) == []
    }
  }
}

spec fn is_trial_of(event: Event, condition: Int) -> Bool {
  event is :question(_, _, choice) | :control(_, choice) and choice.condition == condition
}

// How many trials a condition has in all of the records.
spec fn trials_for(entries: Entries, condition: Int) -> Int {
  entries.sum(entry => if is_trial_of(entry.event, condition) { 1 } else { 0 })
}

// Whether each condition has as many more trials in `entries` as it has in `events`.
spec fn adds_trials(entries: Entries, before: Entries, events: [Event]) -> Bool {
  every condition: Int {
    trials_for(entries, condition)
      == trials_for(before, condition) + events.count(event => is_trial_of(event, condition))
  }
}

// **The tally** counts exactly the trials in the records, under the study's conditions and
// limit.
spec fn State.tally_is_right(self) -> Bool {
  study = @studies.row(study_key) else return true
  @tally.max_lead == study.max_lead
    and @tally.counts.size == study.conditions.size
    and every i in 0..@tally.counts.size { @tally.counts[i] == trials_for(@entries, i) }
}

// **Seats.** No two volunteers share one, so nobody else gets a volunteer's view.
spec fn State.seats_are_apart(self) -> Bool {
  every one: VolunteerId {
    if @volunteers.row(one)?.seat is some(seat) {
      @conversations.row(seat.conversation) is not none and every other: VolunteerId {
        if other != one { @volunteers.row(other)?.seat != seat }
      }
    }
  }
}

// **Consent.** Both sides of a conversation are volunteers who have agreed, and haven't left.
spec fn State.both_sides_agreed(self) -> Bool {
  every conversation: ConversationId {
    if @conversations.row(conversation) is not none {
      @has_sitter(Seat { conversation, side: :a }) and @has_sitter(Seat { conversation, side: :b })
    }
  }
}

spec fn State.has_sitter(self, seat: Seat) -> Bool {
  any id: VolunteerId { @sits_with_consent(id, seat) }
}

spec fn State.seats_are_right(self) -> Bool { @seats_are_apart() and @both_sides_agreed() }

spec fn State.sits_with_consent(self, id: VolunteerId, seat: Seat) -> Bool {
  @volunteers.row(id) is some(volunteer)
    and volunteer.seat == seat
    and volunteer.agreed_at is not none
    and not volunteer.has_left
}

spec fn State.is_valid(self) -> Bool {
  @records_are_sound()
    and @seats_are_right()
    and @tally_is_right()
    and (@volunteers.size() > 0 or @entries.size() == 0)  // so a new study starts with no trials
}

pub proof fn new_state_is_valid() { claim State {}.is_valid() }

// **Balance.** In the records themselves, no condition is further ahead than the study allows.
pub proof fn records_are_balanced(state: State, study: Study) {
  require state.is_valid(), state.studies.row(study_key) == study

  claim every ahead in 0..study.conditions.size {
    every behind in 0..study.conditions.size {
      trials_for(state.entries, ahead) - trials_for(state.entries, behind) <= study.max_lead
    }
  }
}
