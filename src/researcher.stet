// A researcher's connection. Each command is a line, and its reply begins with OK or ERR.
import codec
import error
import server/listener
import server/rules
import ./state { database }

const max_command_size = 256
const code_bytes = 16

type Command = invite

fn parse_command(line: Str) -> Command? {
  match line.words().list() {
    ["invite"] => :invite
    else => none
  }
}

pub fn serve(edit connection: listener.Connection) {
  connection.idle_timeout = 8h  // She may leave this open while a session runs.
  connection.send("OK\n")
  loop {
    connection.mark_idle()
    line = connection.read_line(max_command_size).utf8_lossy()
    command = parse_command(line) else {
      connection.send("ERR unknown command\n")
      continue
    }

    run(edit connection, command) catch error.Error(failure) {
      Log.line("can't save a researcher's change: {failure}")
      connection.send(
        if failure.had_no_effect() { "ERR not saved\n" } else { "ERR perhaps saved\n" }
      )
    }
  }
}

fn run(edit connection: listener.Connection, command: Command) {
  match command {
    :invite => {
      code = codec.hex(Random.bytes(code_bytes))
      id = database.change(rules.no_caller(), (state, _) => state.invite(code))
      connection.send("OK {id} {code}\n")
    }
  }
}
