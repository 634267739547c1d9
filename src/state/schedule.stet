// Tells the timers which conversations are due, and when the next one will be.
part of state

pub type Timer = trial | exchange_end

pub fn State.due_by(self, timer: Timer, now: Moment) -> List<ConversationId> {
  @waiting_for(timer).through(now).keys()
}

pub fn State.next_due(self, timer: Timer, except: Set<ConversationId>) -> Moment? {
  for row in @waiting_for(timer) {
    if not except.has(row.key()) { return row.value().due() }
  }

  none
}

type Waiting = store.Iter<ConversationId, Conversation, store.InMemory, store.ByIndex<Moment>>

// The conversations that a timer has yet to check, soonest first.
fn State.waiting_for(self, timer: Timer) -> Waiting {
  match timer {
    :trial => @conversations.all_by(it => it.trial_due)
    :exchange_end => @conversations.all_by(it => it.exchange_ends.index)
  }
}

pub fn State.exchange_ends(self) -> store.Times<ConversationId> {
  @conversations.times(it => it.exchange_ends)
}
