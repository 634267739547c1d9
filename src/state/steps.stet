// Takes a step in a saved conversation, by the rules in conversation.stet, and records its events.
part of state

const max_entries = 10_000  // A conversation is ended once its record is this long.

pub fn State.check_conversation(self, id: ConversationId) {
  if not @conversations.has(id) { fail Refusal.no_such_conversation }
}

fn State.conversation(self, id: ConversationId) -> Conversation {
  @conversations.get(id) else panic("the id is from a seat or has been checked")
}

// Returns the number of entries in a conversation's record, and whether there will be no more.
pub fn State.progress(self, id: ConversationId) -> (Int, Bool) {
  claim result.1 == @is_over(id)

  (@entry_count(id), @conversation(id).phase is :over)
}

// What became of a message. Only a reply can have nothing to quote, or be too long with its
// quotation.
pub type Sending = sent | nothing_to_quote | too_long | after_end

pub fn State.say(edit self, seat: Seat, post: Post, situation: Situation, now: Moment) -> Sending {
  claim if (old self).is_valid() { @is_valid() }
  claim @only_adds_to(old self)

  // A message is refused only after the end. Any other is saved, in a new entry that its sender
  // sees.
  claim result == if (old self).is_over(seat.conversation) { :after_end } else { :sent }
  claim if result is :sent and (old self).is_valid() { @has_new_line(old self, seat, post) }

  // Nothing that's already due is left for the timer.
  claim not @is_due(seat.conversation, situation.uptime, now)

  claim before State.advance(_, _, given, time) { given == situation and time == now }

  // If the timer is late, an exchange whose time is up mustn't hold this message.
  id = seat.conversation
  if @conversation(id).would_hold(seat.side) { @advance(id, situation, now) }
  if not @add_message(seat, post, now) { return :after_end }

  // If this waited for the timer, another message could get in first.
  @advance(id, situation, now)
  if @entry_count(id) >= max_entries { @end(id, now) }
  :sent
}

fn State.add_message(edit self, seat: Seat, post: Post, now: Moment) -> Bool {
  claim if (old self).is_valid() { @is_valid() }
  claim @only_adds_to(old self)
  claim result == not (old self).is_over(seat.conversation)
  claim if result and (old self).is_valid() { @has_new_line(old self, seat, post) }
  claim @is_over(seat.conversation) == (old self).is_over(seat.conversation)

  var conversation = @conversation(seat.conversation)
  if conversation.phase is :over { return false }
  events = conversation.say(seat.side, post, now)
  spec count = @entry_count(seat.conversation)
  @record(seat.conversation, conversation, events, now)
  prove record_of(@entries, seat.conversation)[count] == Entry { at: now, event: events[0] }

  true
}

pub fn State.end(edit self, id: ConversationId, now: Moment) {
  claim if (old self).is_valid() { @is_valid() }
  claim @only_adds_to(old self) and @is_over(id)

  var conversation = @conversation(id)
  events = conversation.end()
  @record(id, conversation, events, now)
}

// Begins a trial or ends an exchange, if one of those is due.
pub fn State.advance(edit self, id: ConversationId, situation: Situation, now: Moment) {
  claim if (old self).is_valid() { @is_valid() }
  claim @only_adds_to(old self)
  spec uptime = situation.uptime
  claim not @is_due(id, uptime, now) and @is_over(id) == (old self).is_over(id)
  claim @outlasts_outage(old self, id, now - uptime.resumed_at)

  // A freeze of 2 s that the pulse is too old to know of doesn't end an exchange either.
  claim if now - uptime.pulse_at >= 2s {
    @outlasts_outage(old self, id, uptime.pulse_at - uptime.resumed_at)
  }

  // Nothing is asked, recorded or counted for a volunteer who has no connection.
  claim if (old @conversations).row(id) is some(chat)
      and chat.phase is :talking(some(cue))
      and situation.connected_since(cue.side) is none {
    @tally == old @tally and record_of(@entries, id) == record_of(old @entries, id)
  }

  var conversation = @conversation(id)
  if not conversation.is_due(situation.uptime, now) { return }
  study = @study()
  events = conversation.advance(study, edit @tally, situation, now)

  // The tally has gone up by just the trials that are about to be recorded.
  prove every i in 0..@tally.counts.size {
    @tally.counts[i] == (old @tally).counts[i] + events.count(event => is_trial_of(event, i))
  }

  // Neither of these looks at the tally.
  prove if (old self).is_valid() { @records_are_sound() and @seats_are_right() }
  @record(id, conversation, events, now)
}
