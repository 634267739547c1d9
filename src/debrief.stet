// What a volunteer is shown at the end: the whole conversation, with each change marked.
import ./events { Entry, Event, Side }

pub const heading =
  "The conversation is over. Here it is again, with ! before each change that the relay made."

pub const closing =
  "Nothing else was changed. Your code will show you this again. Thank you for taking part."

// Returns one entry's line, which is empty for a control and for the end of the conversation.
pub fn line(entry: Entry, reader: Side) -> Text {
  if describe_change(entry, reader) is some(change) { return "! {change}\n" }
  "  {entry.event.seen_by(reader) else return ""}\n"
}

fn describe_change(entry: Entry, reader: Side) -> Text? {
  // **Debrief.** Whatever only one volunteer was shown is marked, for both, and nothing else is.
  claim (result is not none)
    == ((entry.event.seen_by(:a) is none) != (entry.event.seen_by(:b) is none))

  match entry.event {
    :question(side, text, _) | :acknowledgement(side, text) =>
      "sent to {name(side, reader)}, as if from {name(side.other(), reader)}: {text}"
    :answer(side, post) =>
      "written by {name(side, reader)}, and hidden from {name(side.other(), reader)}: {post}"
    :held(side, post) => "written by {name(side, reader)}, and held back: {post}"
    :released(side, post, sent_at) => {
      delay = (entry.at - sent_at).float_seconds().to_fixed(1)
      "passed on to {name(side.other(), reader)}, {delay} s late: {post}"
    }
    :said(_, _) | :ended | :control(_, _) => none
  }
}

fn name(side: Side, reader: Side) -> Str {
  if side == reader { "you" } else { "your partner" }
}
