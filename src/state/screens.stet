// What a volunteer may be shown of the record while they talk.
part of state

// What a volunteer is sent, while they talk, of the entries above `after` and up to `through`.
pub fn State.screen(self, seat: Seat, after: Int, through: Int) -> Text {
  numbers_between(after, through).map(number => @line_for(seat, number)).join("")
}

fn State.line_for(self, seat: Seat, number: Int) -> Text {
  // Not even an empty line is sent for the partner's exchange.
  claim if @entries.row((seat.conversation, number)) is some(entry)
      and entry.event is :question(side, _, _) | :answer(side, _) | :acknowledgement(side, _)
      and side != seat.side {
    result == ""
  }

  "{@entry(seat.conversation, number).event.seen_by(seat.side) else return ""}\n"
}
