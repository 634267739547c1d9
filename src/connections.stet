// Who is connected, and since when. This is kept out of the store, which refuses even an unsaved
// change while its disk is failing.
import tasks
import ./state { VolunteerId }
import ./steady_clock

const max_connections = 4  // for each volunteer
const signed_in_again = tasks.Notify.new()

pub shared port Connections = Register { sign_in, sign_out, is_kept, connected_since }

// A volunteer has had at least one connection open ever since `began`. The oldest comes first.
type Stay { began: MonotonicTime, connections: List<Int> = [] }
  claim @connections.size <= 4

fn Stay.add(edit self, number: Int) {
  // The newest is always kept, and only the oldest of five goes. That's no break in the stay.
  claim @connections == (old @connections).last_items(3) + [number]
  claim @began == old @began

  if @connections.size == max_connections { _ = @connections.remove(0) }
  @connections.push(number)
}

fn Stay.remove(edit self, number: Int) { @connections.retain(open => open != number) }

pub type Register { stays: Map<VolunteerId, Stay> = Map(), sign_ins: Int = 0 }

pub fn Register.new() -> Register { Register {} }

// A connection counts until this is dropped, however it ends, or until a newer one replaces it.
pub unique type SignedIn { id: VolunteerId, number: Int } cleanup Connections.sign_out(id, number)

pub fn Register.sign_in(edit self, id: VolunteerId) -> SignedIn {
  @sign_ins += 1
  @stays.get_or_insert(id, Stay { began: Clock.monotonic() }).add(@sign_ins)
  signed_in_again.derive(Int(id)).wake_all()
  SignedIn { id, number: @sign_ins }
}

fn Register.sign_out(edit self, id: VolunteerId, number: Int) {
  edit stay = @stays.get(id) else return
  stay.remove(number)
  if stay.connections.is_empty() { @stays.swap_remove(id) }
}

fn Register.is_kept(self, id: VolunteerId, number: Int) -> Bool {
  @stays.get(id) is some(stay) and stay.connections.has(number)
}

// Returns false if the task is canceled first.
pub fn SignedIn.wait_until_replaced(self) -> Bool {
  signed_in_again.derive(Int(@id)).wait_until(forever, () => not Connections.is_kept(@id, @number))
}

// Returns none if they have no connection.
fn Register.connected_since(self, id: VolunteerId) -> Moment? {
  @stays.get(id).map(stay => steady_clock.date_of(stay.began))
}

pub fn is_connected(id: VolunteerId) -> Bool { Connections.connected_since(id) is not none }
