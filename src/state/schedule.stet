// What timer.stet needs of the conversations that are waiting for a trial or for an exchange to
// end.
part of state

pub type Timer = trial | exchange_end

pub fn State.due_by(self, timer: Timer, now: Moment) -> List<ConversationId> {
  @waiting_for(timer).through(now).keys()
}

pub fn State.next_due(self, timer: Timer, except: Set<ConversationId>) -> Moment? {
  for row in @waiting_for(timer) {
    if not except.has(row.key()) { return row.value().due() }
  }

  none
}

type Waiting = store.Iter<ConversationId, Conversation, store.InMemory, store.ByIndex<Moment>>

// The conversations that a timer has yet to check, soonest first.
fn State.waiting_for(self, timer: Timer) -> Waiting {
  match timer {
    :trial => @conversations.all_by(it => it.trial_due)
    :exchange_end => @conversations.all_by(it => it.exchange_ends.index)
  }
}

// Ends each exchange as it falls due, for as long as this may wait. The store's own job does that
// here, since unlike a change of ours it can release large messages when memory is full. But it
// can't take the relay's pulse, so stop it while `uptime` is still fresh.
pub fn end_exchanges_despite_full_memory(uptime: Uptime) {
  // The end of an exchange doesn't depend on who is connected, and needs no lot.
  situation = Situation { uptime, a_connected_since: none, b_connected_since: none, lot: 0 }
  jobs.when_due(
    database,
    state => state.conversations.times(it => it.exchange_ends),
    (state, tx, id) => state.advance(id, situation, tx.now),
  )
}
