// What can happen in a conversation, and what each volunteer sees of it. The volunteers' screens,
// their debriefs and the researcher's export are all made from these events alone.
import ./balance { Choice }
import ./message { Message }

pub type Side = a | b

pub fn Side.other(self) -> Side {
  if self is :a { :b } else { :a }
}

// `side` is the volunteer who wrote the text, or the one that the relay sent it to.
pub type Event =
  | said(side: Side, text: Message)                       // passed straight on
  | question(side: Side, text: Message, choice: Choice)   // inserted in the partner's name
  | answer(side: Side, text: Message)                     // hidden from the partner
  | acknowledgement(side: Side, text: Message)            // inserted in the partner's name
  | held(side: Side, text: Message)                       // sent during the partner's exchange
  | released(side: Side, text: Message, sent_at: Moment)  // a held message, now passed on
  | ended

pub data Entry { at: Moment, event: Event }

// A line on a volunteer's screen.
pub type Line = you(Message) | partner(Message)

pub Line is Shown {
  fn text(self) -> Text {
    match self {
      :you(text) => "you: {text}"
      :partner(text) => "partner: {text}"
    }
  }
}

pub fn Event.seen_by(self, viewer: Side) -> Line? {
  match self {
    :said(side, text) => if side == viewer { :you(text) } else { :partner(text) }
    :question(side, text, _) | :acknowledgement(side, text) => if side == viewer {
      :partner(text)
    } else {
      none
    }
    :answer(side, text) | :held(side, text) => if side == viewer { :you(text) } else { none }
    :released(side, text, _) => if side == viewer { none } else { :partner(text) }
    :ended => none
  }
}
