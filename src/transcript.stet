// Sends a conversation's entries to a connection, a batch at a time, so that a long one takes
// little memory and holds up nobody else.
import server/listener
import ./events { Entry }
import ./state { ConversationId, database, Seat, State }

const batch_size = 32

// Sends what a volunteer sees of each entry that's numbered above `after` and up to `through`.
pub fn send_screen(edit connection: listener.Connection, seat: Seat, after: Int, through: Int) {
  claim before State.screen(_, viewer, _, _) { viewer == seat }
  claim before listener.Connection.send(_, bytes) {
    last State.screen returned text and bytes == text.bytes
  }

  for start in after..through by batch_size {
    connection.send(database.state().screen(seat, start, min(start + batch_size, through)))
  }
}

// Sends what `render` makes of each entry that's numbered above `after` and up to `through`.
pub fn send(
  edit connection: listener.Connection,
  id: ConversationId,
  after: Int,
  through: Int,
  render: fn(Int, Entry) -> Text,
) {
  for start in after..through by batch_size {
    var text = ""
    for (number, entry) in database.state()
        .entries_between(id, start, min(start + batch_size, through)) {
      text.add(render(number, entry))
    }

    connection.send(text)
  }
}
