// What can happen in a conversation, and what each volunteer sees of it. The volunteers' screens,
// their debriefs and the researcher's export are all made from these events alone.
import ./balance { Choice }
import ./message { Message }
import ./post { Post }

pub type Side = a | b

pub fn Side.other(self) -> Side {
  claim result != self

  if self is :a { :b } else { :a }
}

// `side` is the volunteer who wrote the text, or the one that the relay sent it to or would have.
pub type Event =
  | said(side: Side, post: Post)                         // passed straight on
  | question(side: Side, text: Message, choice: Choice)  // inserted in the partner's name
  | answer(side: Side, post: Post)                       // hidden from the partner
  | acknowledgement(side: Side, text: Message)           // inserted in the partner's name
  | held(side: Side, post: Post)                         // sent during the partner's exchange
  | released(side: Side, post: Post, sent_at: Moment)    // a held message, now passed on
  | ended
  | control(side: Side, choice: Choice)  // a trial in which nothing was asked

// The claims' term for a trial. The code that they check doesn't use it.
pub spec fn Event.is_trial(self) -> Bool { self is :question(_, _, _) | :control(_, _) }

pub data Entry { at: Moment, event: Event }

// A line on a volunteer's screen.
pub type Line = you(Post) | partner(Post)

pub Line is Shown {
  fn text(self) -> Text {
    match self {
      :you(post) => "you: {post}"
      :partner(post) => "partner: {post}"
    }
  }
}

pub fn Event.seen_by(self, viewer: Side) -> Line? {
  // **Secrecy.** No part of an exchange is shown to the other volunteer.
  claim if self is :question(side, _, _) | :answer(side, _) | :acknowledgement(side, _) {
    (result is not none) == (viewer == side)
  }

  // **Controls.** Neither volunteer is shown one.
  claim if self is :control(_, _) { result is none }

  // An inserted line looks just like one from the partner.
  claim if self is :question(side, text, _) | :acknowledgement(side, text) and viewer == side {
    result is some(:partner(shown)) and shown.text == text and shown.quote is none
  }

  // A volunteer sees their own line, even if their partner doesn't.
  claim if self is :said(side, post) | :answer(side, post) | :held(side, post) and viewer == side {
    result is some(:you(shown)) and shown == post
  }

  match self {
    :said(side, post) => if side == viewer { :you(post) } else { :partner(post) }
    :question(side, text, _) | :acknowledgement(side, text) => if side == viewer {
      :partner(Post(text))
    } else {
      none
    }
    :answer(side, post) | :held(side, post) => if side == viewer { :you(post) } else { none }
    :released(side, post, _) => if side == viewer { none } else { :partner(post) }
    :ended | :control(_, _) => none
  }
}

// The real message from their partner that an event shows to `viewer`, if any.
pub spec fn delivered(event: Event, viewer: Side) -> Post? {
  if event is :question(_, _, _) | :acknowledgement(_, _) { return none }
  if event.seen_by(viewer) is some(:partner(post)) { post } else { none }
}
