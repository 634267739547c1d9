// Sends long output a batch at a time, so that it takes little memory and holds up nobody else.
//
// A screen, a debrief and an export have a line at most for each entry, so they're batched by
// entries. The table of trials is batched by bytes, since one of its rows can be 40 MB.
import tasks
import server/listener
import ./events { Entry }
import ./state { ConversationId, database, Seat, State }

const batch_entries = 32
const batch_bytes = 32 << 10

// ## By entries

// Sends what a volunteer sees of each entry that's numbered above `after` and up to `through`. This
// can't use `send_record`, since until the debrief a volunteer's connection is proved to read the
// record only through `State.screen`.
pub fn send_screen(edit connection: listener.Connection, seat: Seat, after: Int, through: Int) {
  claim before State.screen(_, viewer, _, _) { viewer == seat }
  claim before listener.Connection.send(_, bytes) {
    last State.screen returned text and bytes == text.bytes
  }

  send_batches(
    edit connection,
    after,
    through,
    (low, high) => database.state().screen(seat, low, high),
  )
}

// Sends what `render` makes of each of a conversation's first `count` entries, and its number.
pub fn send_record(
  edit connection: listener.Connection,
  id: ConversationId,
  count: Int,
  render: fn(Int, Entry) -> Text,
) {
  send_batches(edit connection, 0, count, (low, high) => {
    var text = ""
    for (number, entry) in database.state().entries_between(id, low, high) {
      text.add(render(number, entry))
    }

    text
  })
}

// This is inline so that the proof of `send_screen` can see what's sent.
inline fn send_batches(
  edit connection: listener.Connection,
  after: Int,
  through: Int,
  text_between: fn(Int, Int) -> Text,
) {
  for low in after..through by batch_entries {
    connection.send(text_between(low, min(low + batch_entries, through)))
  }
}

// ## By bytes

// Text that's waiting until there's enough of it to send.
pub type Batch { unsent: Text }

pub fn Batch.new(take beginning: Text) -> Batch { Batch { unsent: beginning } }

pub fn Batch.add(edit self, edit connection: listener.Connection, piece: Str) {
  @unsent.add(piece)
  if @unsent.size >= batch_bytes { @flush(edit connection) }
  give_way()
}

pub fn Batch.flush(edit self, edit connection: listener.Connection) {
  connection.send(replace(edit @unsent, ""))
}

// Without this, a large study would hold up the volunteers and the timers.
pub fn give_way() {
  if not tasks.yield_now() { fail listener.EndReason.aborted }
}
