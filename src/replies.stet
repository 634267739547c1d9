// Chooses what a reply quotes. That's done in the change that saves the reply, or an exchange could
// end in between, and its question would be quoted to the partner.
part of state

pub type Sending = sent | nothing_to_quote | too_long | after_end

// Says `text` with a quotation before it. `lot` is a random number.
pub fn State.reply(
  edit self,
  seat: Seat,
  text: Message,
  presence: Presence,
  now: Moment,
  lot: Size,
) -> Sending {
  original = @latest_quotable(seat) else return :nothing_to_quote
  post = Post.reply(text, original) else return :too_long
  if @say(seat, post, presence, now, lot) { :sent } else { :after_end }
}

fn State.latest_quotable(self, seat: Seat) -> Message? {
  is_asked = @conversation(seat.conversation).is_asking(seat.side)
  for number in reverse 1..@entry_count(seat.conversation) + 1 {
    if quotable(@entry(seat.conversation, number).event, seat.side, is_asked) is some(text) {
      return text
    }
  }

  none
}

// An inserted line must never reach the partner, so only an answer, which is hidden, may quote one.
fn quotable(event: Event, replier: Side, is_asked: Bool) -> Message? {
  match event {
    :said(author, post) | :released(author, post, _) => if author != replier {
      post.text
    } else {
      none
    }
    :question(asked, text, _) => if asked == replier and is_asked { text } else { none }
    :acknowledgement(_, _) | :answer(_, _) | :held(_, _) | :control(_, _) | :ended => none
  }
}
