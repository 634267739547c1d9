// A conversation's record is its entries, which are only ever added to.
part of state

type Entries = store.Table<(ConversationId, Int), Entry>

// Saves a conversation after a step, along with that step's events.
fn State.record(
  edit self,
  id: ConversationId,
  take conversation: Conversation,
  events: [Event],
  now: Moment,
) {
  proved require @conversations.row(id) is not none
  proved require if @conversations.row(id) is some(before)
      and @studies.row(study_key) is some(study) {
    is_step(before, conversation, events, study, now)
  }

  claim if (old self).records_are_sound() { @records_are_sound() }
  claim @only_adds_to(old self) and adds_trials(@entries, old @entries, events)
  claim if (old self).seats_are_right() { @seats_are_right() }
  claim @conversations.row(id) is some(saved) and identical(saved, old conversation)
  claim is_appended(@entries, old @entries, id, stamped(events, now))

  proof if @records_are_sound()
      and @conversations.row(id) is some(before)
      and @studies.row(study_key) is some(study) {
    history.step_keeps_sound(before, conversation, record_of(@entries, id), events, study, now)
  }

  @conversations.put(id, conversation)
  append_all(edit @entries, id, events, now)
}

fn append_all(edit entries: Entries, id: ConversationId, events: [Event], now: Moment) {
  claim keeps_entries(entries, old entries) and adds_trials(entries, old entries, events)
  claim if is_numbered(old entries) { is_numbered(entries) }
  claim is_appended(entries, old entries, id, stamped(events, now))

  for event in events { append(edit entries, id, Entry { at: now, event }) }
}

fn append(edit entries: Entries, id: ConversationId, entry: Entry) {
  claim keeps_entries(entries, old entries) and adds_trials(entries, old entries, [entry.event])
  claim if is_numbered(old entries) { is_numbered(entries) }
  claim is_appended(entries, old entries, id, [entry])

  entries.insert((id, entries.count_under(id) + 1), entry)
}

pub fn State.entry_count(self, id: ConversationId) -> Int { @entries.count_under(id) }

fn State.entry(self, id: ConversationId, number: Int) -> Entry {
  @entries.get((id, number)) else panic("a record has no gaps")
}

fn numbers_between(after: Int, through: Int) -> List<Int> {
  List.filled_by(max(through - after, 0), i => after + 1 + i)
}

pub fn State.entries_between(
  self,
  id: ConversationId,
  after: Int,
  through: Int,
) -> List<(Int, Entry)> {
  // A debrief or an export gets each of these entries once and in order, and no others.
  claim result.size == max(through - after, 0)
  claim every i, (number, entry) in result {
    number == after + 1 + i and @entries.row((id, number)) == entry
  }

  numbers_between(after, through).map(number => (number, @entry(id, number)))
}
