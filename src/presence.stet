// What only the running relay knows: how long it has been up, and who is connected. This is kept
// out of the store, which refuses even an unsaved change while its disk is failing.
import ./conversation { Presence }
import ./state { ConversationId, database, Seat, VolunteerId }

pub shared port Present = Register { sign_in, sign_out, relay_started, volunteer_since }

// A volunteer has had at least one connection open ever since `began`.
data Stay { began: MonotonicTime, connections: Set<Int> = Set() }

pub type Register {
  started: MonotonicTime,
  stays: Map<VolunteerId, Stay> = Map(),
  sign_ins: Int = 0,
}

pub fn Register.new() -> Register { Register { started: Clock.monotonic() } }

// A volunteer counts as connected until this is dropped, however their connection ends.
pub unique type SignedIn { id: VolunteerId, number: Int } cleanup Present.sign_out(id, number)

pub fn Register.sign_in(edit self, id: VolunteerId) -> SignedIn {
  @sign_ins += 1
  @stays.get_or_insert(id, Stay { began: Clock.monotonic() }).connections.add(@sign_ins)
  SignedIn { id, number: @sign_ins }
}

fn Register.sign_out(edit self, id: VolunteerId, number: Int) {
  edit stay = @stays.get(id) else return
  stay.connections.swap_remove(number)
  if stay.connections.is_empty() { @stays.swap_remove(id) }
}

fn Register.relay_started(self) -> MonotonicTime { @started }

// Returns none if they have no connection.
fn Register.volunteer_since(self, id: VolunteerId) -> Moment? {
  @stays.get(id).map(stay => by_the_clock(stay.began))
}

// Times are kept by the steady clock, so that they stay in the past if the machine's is set back.
// This rounds down to a whole millisecond, as a change's time does.
pub fn by_the_clock(time: MonotonicTime) -> Moment {
  elapsed = Clock.monotonic() - time
  Moment.from_ms((Clock.now() - elapsed).ms())
}

pub fn is_connected(id: VolunteerId) -> Bool { Present.volunteer_since(id) is not none }

pub fn in_conversation(conversation: ConversationId) -> Presence {
  state = database.state()
  Presence {
    relay: by_the_clock(Present.relay_started()),
    a: Present.volunteer_since(state.volunteer_in(Seat { conversation, side: :a })),
    b: Present.volunteer_since(state.volunteer_in(Seat { conversation, side: :b })),
  }
}
