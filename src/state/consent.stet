// Inviting a volunteer, and their agreeing and leaving.
part of state

pub fn State.invite(edit self, code: Str) -> VolunteerId {
  claim if (old self).is_valid() { @is_valid() }
  claim every anyone: VolunteerId { @has_same_consent(old self, anyone) }

  id = VolunteerId(@volunteers.size() + 1)
  @volunteers.insert(id, Volunteer { code_hash: sha256.sha256(code) })
  prove every seat: Seat {
    if (old self).has_sitter(seat) { @has_sitter(seat) }
  }

  id
}

pub fn State.volunteer_with_code(self, code: Str) -> VolunteerId? {
  (id, _) = try @volunteers.find(it => it.code_hash, sha256.sha256(code))
  id
}

pub fn State.has_agreed(self, id: VolunteerId) -> Bool {
  @volunteers.get(id) is some(volunteer)
    and volunteer.agreed_at is not none
    and not volunteer.has_left
}

// A volunteer's time on one connection, which lasts until they next leave.
pub data Visit { id: VolunteerId, departures: Int }

pub fn State.visit(self, id: VolunteerId) -> Visit {
  claim result.id == id

  volunteer = @volunteers.get(id) else panic("the id is from a code")
  Visit { id, departures: volunteer.departures }
}

pub fn State.has_left_during(self, visit: Visit) -> Bool { @visit(visit.id) != visit }

// This does nothing on a connection from before they left, which is about to be told that they
// have.
pub fn State.agree(edit self, visit: Visit, now: Moment) {
  claim if (old self).is_valid() { @is_valid() }
  claim every anyone: VolunteerId { anyone == visit.id or @has_same_consent(old self, anyone) }

  if @has_agreed(visit.id) or @has_left_during(visit) { return }
  _ = @volunteers.update(visit.id, volunteer => {
    volunteer.agreed_at = volunteer.agreed_at else now
    volunteer.has_left = false
  })
}

// A volunteer who was waiting may have been paired just now, and then this ends that conversation.
pub fn State.leave(edit self, id: VolunteerId, now: Moment) {
  claim if (old self).is_valid() { @is_valid() }
  claim every anyone: VolunteerId { anyone == id or @has_same_consent(old self, anyone) }
  claim if (old @volunteers).row(id)?.seat is some(seat) {
    @is_over(seat.conversation) and @has_same_consent(old self, id)
  } else {
    not @has_consent(id)
  }

  if @seat(id) is some(seat) { return @end(seat.conversation, now) }
  if not @has_agreed(id) { return }
  _ = @volunteers.update(id, volunteer => {
    volunteer.has_left = true
    volunteer.departures += 1
  })
}
