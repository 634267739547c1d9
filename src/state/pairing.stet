// Seats two volunteers in a new conversation.
part of state

pub type Refusal =
  | no_such_volunteer
  | no_such_conversation
  | same_volunteer
  | not_agreed
  | volunteer_left
  | already_paired

pub fn State.pair(edit self, a: VolunteerId, b: VolunteerId) -> ConversationId {
  claim if succeeds and (old self).is_valid() { @is_valid() }
  claim if succeeds { (old self).has_consent(a) and (old self).has_consent(b) }
  claim every anyone: VolunteerId { @has_same_consent(old self, anyone) }

  if a == b { fail Refusal.same_volunteer }
  conversation = ConversationId(@conversations.size() + 1)
  @give_seat(a, Seat { conversation, side: :a })
  @give_seat(b, Seat { conversation, side: :b })
  @conversations.insert(conversation, Conversation(@study().pace))
  prove @sits_with_consent(a, Seat { conversation, side: :a })
  prove @sits_with_consent(b, Seat { conversation, side: :b })
  prove every id: VolunteerId {
    if id != a and id != b { @volunteers.row(id) == (old @volunteers).row(id) }
  }

  prove every seat: Seat {
    if (old self).has_sitter(seat) { @has_sitter(seat) }
  }

  prove if (old self).seats_are_apart() {
    every id: VolunteerId {
      (old @volunteers).row(id)?.seat?.conversation != conversation
    }
  }

  prove if (old self).seats_are_apart() { @seats_are_apart() }
  prove if (old self).both_sides_agreed() { @both_sides_agreed() }
  conversation
}

fn State.give_seat(edit self, id: VolunteerId, seat: Seat) {
  volunteer = @volunteers.get(id) else fail Refusal.no_such_volunteer
  if volunteer.agreed_at is none { fail Refusal.not_agreed }
  if volunteer.has_left { fail Refusal.volunteer_left }

  // After one conversation, a volunteer knows what to look for.
  if volunteer.seat is not none { fail Refusal.already_paired }
  @volunteers.put(id, Volunteer { ..volunteer, seat })
}

pub fn State.seat(self, id: VolunteerId) -> Seat? {
  claim result == @volunteers.row(id)?.seat

  @volunteers.get(id)?.seat
}

pub fn State.volunteer_in(self, seat: Seat) -> VolunteerId {
  (id, _) = @volunteers.find(it => it.seat, (seat.conversation, seat.side.name))
    else panic("both sides of a conversation are volunteers")
  id
}
