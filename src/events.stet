// What can happen in a conversation, and what each volunteer sees of it. The volunteers' screens
// are made from these events alone.
import ./message { Message }

pub type Side = a | b

pub fn Side.other(self) -> Side {
  if self is :a { :b } else { :a }
}

pub type Event =
  | said(side: Side, text: Message)  // a message that was passed straight on
  | ended

pub data Entry { at: Moment, event: Event }

// A line on a volunteer's screen.
pub type Line = you(Message) | partner(Message)

pub Line is Shown {
  fn text(self) -> Text {
    match self {
      :you(text) => "you: {text}"
      :partner(text) => "partner: {text}"
    }
  }
}

pub fn Event.seen_by(self, viewer: Side) -> Line? {
  match self {
    :said(side, text) => if side == viewer { :you(text) } else { :partner(text) }
    :ended => none
  }
}
