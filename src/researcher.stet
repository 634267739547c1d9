// A researcher's connection. Each command is a line, and its reply begins with OK or ERR. A table
// comes as `OK n` and then n lines.
import codec
import error
import server/listener
import server/rules
import ./connections
import ./output { Batch, give_way }
import ./reports
import ./state { ConversationId, database, Mark, Refusal, VolunteerId }

const max_command_size = 256
const code_bytes = 16

type Command =
  | invite
  | pair(VolunteerId, VolunteerId)
  | end(ConversationId)
  | volunteers
  | balance
  | export(ConversationId)
  | all_trials
  | trials(ConversationId)

fn parse_command(line: Str) -> Command? {
  match line.words().list() {
    ["invite"] => :invite
    ["pair", a, b] => :pair(VolunteerId(try a.to_int()), VolunteerId(try b.to_int()))
    ["end", id] => :end(ConversationId(try id.to_int()))
    ["volunteers"] => :volunteers
    ["balance"] => :balance
    ["export", id] => :export(ConversationId(try id.to_int()))
    ["trials"] => :all_trials
    ["trials", id] => :trials(ConversationId(try id.to_int()))
    else => none
  }
}

pub fn serve(edit connection: listener.Connection) {
  connection.idle_timeout = 8h  // She may leave this open while a session runs.
  connection.send("OK\n")
  loop {
    connection.mark_idle()
    line = connection.read_line(max_command_size).utf8_lossy()
    command = parse_command(line) else {
      connection.send("ERR unknown command\n")
      continue
    }

    run(edit connection, command) catch e {
      match e {
        Refusal(reason) => connection.send("ERR {reason.name.replace("_", " ")}\n")
        error.Error(failure) => {
          Log.line("can't save a researcher's change: {failure}")
          connection.send("ERR {if failure.had_no_effect() { "not" } else { "perhaps" }} saved\n")
        }
        listener.EndReason(reason) => fail reason
      }
    }
  }
}

fn run(edit connection: listener.Connection, command: Command) {
  match command {
    :invite => {
      code = codec.hex(Random.bytes(code_bytes))
      id = database.change(rules.no_caller(), (state, _) => state.invite(code))
      connection.send("OK {id} {code}\n")
    }
    :pair(a, b) => {
      id = database.change(rules.no_caller(), (state, _) => state.pair(a, b))
      connection.send("OK {id}\n")
    }
    :end(id) => {
      database.state().check_conversation(id)
      database.change(rules.no_caller(), (state, tx) => {
        tx.allow_when_full()
        state.end(id, tx.now)
      })

      connection.send("OK\n")
    }
    :volunteers =>
      send_table(edit connection, reports.volunteers(database.state(), connections.is_connected))
    :balance => send_table(edit connection, reports.balance(database.state()))
    :export(id) => send_export(edit connection, id)
    :all_trials => send_trials(edit connection, database.state().marks())
    :trials(id) => {
      database.state().check_conversation(id)
      send_trials(edit connection, [database.state().mark(id)])
    }
  }
}

fn send_table(edit connection: listener.Connection, rows: [Text]) {
  connection.send("OK {rows.size}\n{rows.join("")}")
}

fn send_export(edit connection: listener.Connection, id: ConversationId) {
  database.state().check_conversation(id)
  study = database.state().study()
  count = database.state().entry_count(id)
  connection.send("OK {count + 1}\n{reports.export_header}")
  output.send_record(
    edit connection,
    id,
    count,
    (number, entry) => reports.export_row(study, id, number, entry),
  )
}

// Shows these conversations as they were when they were marked. It reads them twice, so that it can
// send the number of rows without keeping them.
fn send_trials(edit connection: listener.Connection, marks: [Mark]) {
  var count = 0
  for mark in marks {
    count += database.state().trial_numbers(mark).size
    give_way()
  }

  study = database.state().study()
  var batch = Batch("OK {count + 1}\n{reports.trials_header}")
  for mark in marks {
    for number in database.state().trial_numbers(mark) {
      trial = database.state().trial(mark, number)
      volunteer = database.state().volunteer_in(trial.seat)
      reports.write_trial_row(
        study,
        trial,
        volunteer,
        index => database.state().answer_line(trial, index),
        piece => batch.add(edit connection, piece),
      )
    }

    give_way()
  }

  batch.flush(edit connection)
}
