// What only the running relay knows: how long it has been running, and who is connected. This is
// kept out of the store, which refuses even an unsaved change while its disk is failing.
import tasks
import ./conversation { freeze_limit, Presence }
import ./state { ConversationId, database, Seat, VolunteerId }

const pulse_period = 500ms
const max_connections = 4  // for each volunteer
const signed_in_again = tasks.Notify.new()

pub shared port Present = Register { sign_in, sign_out, is_kept, pulse, volunteer_since }

// A volunteer has had at least one connection open ever since `began`. The oldest comes first.
type Stay { began: MonotonicTime, connections: List<Int> = [] }
  claim @connections.size <= 4

fn Stay.add(edit self, number: Int) {
  // The newest is always kept, and only the oldest of five goes. That's no break in the stay.
  claim @connections == (old @connections).last_items(3) + [number]
  claim @began == old @began

  if @connections.size == max_connections { _ = @connections.remove(0) }
  @connections.push(number)
}

fn Stay.remove(edit self, number: Int) { @connections.retain(open => open != number) }

// A time at which the relay was running, by both clocks. A machine that's asleep moves only its
// date.
data Pulse { date: Moment, steady: MonotonicTime }

fn Pulse.now() -> Pulse { Pulse { date: Clock.now(), steady: Clock.monotonic() } }

pub type Register {
  running_since: MonotonicTime,  // the relay's start, or the end of its latest freeze
  last_pulse: Pulse,
  stays: Map<VolunteerId, Stay> = Map(),
  sign_ins: Int = 0,
}

pub fn Register.new() -> Register {
  now = Pulse.now()
  Register { running_since: now.steady, last_pulse: now }
}

// A connection counts until this is dropped, however it ends, or until a newer one replaces it.
pub unique type SignedIn { id: VolunteerId, number: Int } cleanup Present.sign_out(id, number)

pub fn Register.sign_in(edit self, id: VolunteerId) -> SignedIn {
  @sign_ins += 1
  @stays.get_or_insert(id, Stay { began: Clock.monotonic() }).add(@sign_ins)
  signed_in_again.derive(Int(id)).wake_all()
  SignedIn { id, number: @sign_ins }
}

fn Register.sign_out(edit self, id: VolunteerId, number: Int) {
  edit stay = @stays.get(id) else return
  stay.remove(number)
  if stay.connections.is_empty() { @stays.swap_remove(id) }
}

fn Register.is_kept(self, id: VolunteerId, number: Int) -> Bool {
  @stays.get(id) is some(stay) and stay.connections.has(number)
}

// Returns false if the task is canceled first.
pub fn SignedIn.wait_until_replaced(self) -> Bool {
  signed_in_again.derive(Int(@id)).wait_until(forever, () => not Present.is_kept(@id, @number))
}

// Notes that the relay is running, and returns its presence with neither side connected. Whichever
// task gets here first after a freeze is the one that notices it.
pub fn Register.pulse(edit self) -> Presence {
  now = Pulse.now()
  last = replace(edit @last_pulse, now)
  if max(now.date - last.date, now.steady - last.steady) >= freeze_limit {
    @running_since = now.steady
  }

  Presence { as_of: now.date, relay: by_the_clock(@running_since), a: none, b: none }
}

// Keeps an idle relay from seeming frozen. This waits for nothing else, so a bad disk can't stop
// it.
pub fn keep_pulse() {
  while tasks.sleep(pulse_period) is :woke { _ = Present.pulse() }
}

// Returns none if they have no connection.
fn Register.volunteer_since(self, id: VolunteerId) -> Moment? {
  @stays.get(id).map(stay => by_the_clock(stay.began))
}

// Times are kept by the steady clock, so that they stay in the past if the machine's is set back.
// This rounds down to a whole millisecond, as a change's time does.
fn by_the_clock(time: MonotonicTime) -> Moment {
  elapsed = Clock.monotonic() - time
  Moment.from_ms((Clock.now() - elapsed).ms())
}

pub fn is_connected(id: VolunteerId) -> Bool { Present.volunteer_since(id) is not none }

pub fn in_conversation(conversation: ConversationId) -> Presence {
  state = database.state()
  Presence {
    ..Present.pulse(),
    a: Present.volunteer_since(state.volunteer_in(Seat { conversation, side: :a })),
    b: Present.volunteer_since(state.volunteer_in(Seat { conversation, side: :b })),
  }
}
