// Chooses what a reply quotes. That's done in the change that saves the reply, or an exchange could
// end in between, and its question would be quoted to the partner.
part of state

// ## Terms for the claims

// The own words of the partner's real message, if this entry passed one to `seat`.
spec fn State.heard_at(self, seat: Seat, number: Int) -> Message? {
  (try delivered(entry_at(@entries, seat.conversation, number).event, seat.side)).text
}

// That, or a question that was put to `seat` while they're still being asked.
spec fn State.quotable_at(self, seat: Seat, number: Int) -> Message? {
  event = entry_at(@entries, seat.conversation, number).event
  if @has_question_open(seat) and event is :question(side, text, _) and side == seat.side {
    return text
  }

  @heard_at(seat, number)
}

spec fn State.has_quotable_after(self, seat: Seat, after: Int) -> Bool {
  any number in after + 1..@entries.count_in(:under(seat.conversation)) + 1 {
    @quotable_at(seat, number) is not none
  }
}

spec fn State.is_latest_quotable(self, seat: Seat, text: Message) -> Bool {
  any number in 1..@entries.count_in(:under(seat.conversation)) + 1 {
    @quotable_at(seat, number) == text and not @has_quotable_after(seat, number)
  }
}

spec fn State.has_heard(self, seat: Seat, text: Message) -> Bool {
  any number: Int { @heard_at(seat, number) == text }
}

// ## Replying

// Says `text` with a quotation before it.
pub fn State.reply(
  edit self,
  seat: Seat,
  text: Message,
  situation: Situation,
  now: Moment,
) -> Sending {
  claim if (old self).is_valid() { @is_valid() }
  claim @only_adds_to(old self)

  // A reply is refused only for the reason that's given, and is saved as a message is.
  claim (result is :nothing_to_quote) == not (old self).has_quotable_after(seat, 0)
  claim (result is :too_long)
    == ((old self).latest_quotable(seat) is some(original) and Post.reply(text, original) is none)
  claim if result is :after_end { (old self).is_over(seat.conversation) }
  claim if result is :nothing_to_quote | :too_long { identical(self, old self) }
  claim if result is :sent and (old self).is_valid() {
    any original: Message {
      (old self).is_latest_quotable(seat, original) and any post: Post {
        post.is_reply(text, original) and @has_new_line(old self, seat, post)
      }
    }
  }

  // **Secrecy.** Unless it's hidden as an answer, it quotes what the partner really sent, and the
  // volunteer has really been passed.
  claim if result is :sent and (old self).is_valid() and not (old self).has_question_open(seat) {
    any original: Message {
      (old self).has_heard(seat, original) and any post: Post {
        post.is_reply(text, original) and @has_new_line(old self, seat, post)
      }
    }
  }

  original = @latest_quotable(seat) else return :nothing_to_quote
  post = Post.reply(text, original) else return :too_long
  @say(seat, post, situation, now)
}

fn State.latest_quotable(self, seat: Seat) -> Message? {
  claim (result is not none) == @has_quotable_after(seat, 0)
  claim if result is some(text) { @is_latest_quotable(seat, text) }

  is_answer = @conversation(seat.conversation).is_asking(seat.side)
  for number in reverse 1..@entry_count(seat.conversation) + 1 {
    invariant not @has_quotable_after(seat, number - 1)

    if quotable(@entry(seat.conversation, number).event, seat.side, is_answer) is some(text) {
      return text
    }
  }

  none
}

// An inserted line must never reach the partner, so only an answer, which is hidden, may quote one.
fn quotable(event: Event, replier: Side, is_answer: Bool) -> Message? {
  match event {
    :said(author, post) | :released(author, post, _) => if author != replier {
      post.text
    } else {
      none
    }
    :question(asked, text, _) => if asked == replier and is_answer { text } else { none }
    :acknowledgement(_, _) | :answer(_, _) | :held(_, _) | :control(_, _) | :ended => none
  }
}
