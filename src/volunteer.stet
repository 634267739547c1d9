// A volunteer's connection. All that it shows comes from the saved state, so a volunteer who
// connects again carries on where they left off.
import error
import server/listener
import server/rules
import ./message { max_message_size }
import ./state { database, State, VolunteerId }

pub fn serve(edit connection: listener.Connection, id: VolunteerId) {
  connection.idle_timeout = forever  // A volunteer may only listen. TCP keepalive drops a dead one.
  notify(edit connection, "You are volunteer {id}.")
  ask_for_consent(edit connection, id)
  notify(edit connection, "Thank you for agreeing.")
}

fn ask_for_consent(edit connection: listener.Connection, id: VolunteerId) {
  if database.state().has_agreed(id) { return }
  for line in database.state().study().consent { notify(edit connection, line) }

  while not database.state().has_agreed(id) {
    notify(edit connection, "Type /agree to take part, or disconnect if you'd rather not.")
    connection.mark_idle()
    if connection.read_line(max_message_size).trim() == "/agree" {
      save(edit connection, (state, now) => state.agree(id, now))
    }
  }
}

// Makes a change, and tells the volunteer if it couldn't be saved.
fn save(edit connection: listener.Connection, change: pure fn(edit State, Moment) uses nothing) {
  database.change(
    rules.no_caller(),
    (state, tx) => change(edit state, tx.now),
  ) catch error.Error(failure) {
    Log.line("can't save a volunteer's change: {failure}")
    outcome = if failure.had_no_effect() { "didn't go" } else { "may not have gone" }
    notify(edit connection, "Sorry, that {outcome} through.")
  }
}

fn notify(edit connection: listener.Connection, notice: Str) { connection.send("* {notice}\n") }
