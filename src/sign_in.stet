// The start and the end of a connection. Its first line says who is calling.
import net
import tasks
import server/auth_throttle
import server/config
import server/listener
import ./connections { Connections }
import ./researcher
import ./state { database, VolunteerId }
import ./volunteer

const max_sign_in_size = 512

pub const options: listener.Options = listener.Options {
  idle_timeout: 5m,
  request_read_timeout: 5m,
  shutdown_timeout: 4s,
  files_per_connection: 0,
  memory_per_connection: 256 << 10,
}

pub fn handle_connection(edit connection: listener.Connection, researchers: config.Tokens) {
  connection.send("* Welcome. Please type your code.\n")
  connection.mark_idle()
  line = connection.read_line(max_sign_in_size).utf8_lossy()

  if line.trim().strip_prefix("researcher ") is some(token) {
    match auth_throttle.verify_token_text(connection.socket, token, researchers) {
      :valid(_) => researcher.serve(edit connection)
      :invalid => connection.send("ERR wrong token\n")
      :try_later => connection.send("ERR try later\n")
    }
  } else if database.state().volunteer_with_code(line.trim()) is some(id) {
    serve_volunteer(edit connection, id)
  } else {
    connection.send("* That code isn't known.\n")
  }
}

fn serve_volunteer(edit connection: listener.Connection, id: VolunteerId) {
  signed_in = Connections.sign_in(id)
  socket = copy connection.socket
  tasks.cancel_when(
    () => volunteer.serve(edit connection, id),
    () => {
      if signed_in.wait_until_replaced() { close_replaced(socket) }

      // The session ends at its next read or write. Canceling it could drop a line that it has
      // read.
      _ = tasks.sleep(forever)
    },
  )
}

// This never waits, or clients that are dead or aren't reading could still fill the relay.
fn close_replaced(socket: net.Conn) {
  _ = Net.write_some(socket, "* You have signed in elsewhere, so this connection is closing.\n")
  Net.close(socket)
}

// The listener calls this whenever a connection ends, unless handle_connection returned normally.
pub fn send_goodbye(socket: net.Conn, reason: listener.EndReason) {
  notice = match reason {
    :full => "* The relay is full. Please try again later.\n"
    :draining => "* The relay is stopping. Please connect again in a moment.\n"
    :idle => "* Nothing arrived in time. Please connect again.\n"
    :too_long => "* That line was too long.\n"
    :stopped(_) | :closed | :aborted => return
  }

  _ = Net.write(socket, notice)
}
