// Proves that what a hidden answer says makes no difference to anyone else's screen. An answer
// could be kept in two places, the conversation and the record, and there's a proof for each.
// Nothing calls this code.
part of state

// Two different answers leave the very same conversation, so no later step can tell them apart.
pub fn answer_leaves_no_trace(
  chat: Conversation,
  one: Post,
  other: Post,
  now: Moment,
) -> ProofOnly<Bool> fails nothing {
  claim result

  :asking(exchange) = chat.phase else return proof_only(true)
  var first = copy chat, second = copy chat
  _ = first.say(exchange.asked, one, now)
  _ = second.say(exchange.asked, other, now)
  proof_only(identical(first, second))
}

// Rewording an answer in the record changes nothing that's sent to any seat but its author's.
pub fn answer_changes_no_screen(
  edit state: State,
  viewer: Seat,
  after: Int,
  through: Int,
  id: ConversationId,
  number: Int,
  other: Post,
) -> Bool fails nothing {
  claim result

  entry = state.entries.get((id, number)) else return true
  :answer(side, _) = entry.event else return true
  if viewer == (Seat { conversation: id, side }) { return true }

  before = (state.screen(viewer, after, through), state.progress(viewer.conversation))
  state.entries.put((id, number), Entry { at: entry.at, event: :answer(side, other) })
  before == (state.screen(viewer, after, through), state.progress(viewer.conversation))
}
