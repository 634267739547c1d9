// A volunteer's connection. All that it shows comes from the saved state, so a volunteer who
// connects again carries on where they left off.
import error
import server/listener
import server/rules
import server/saved_state { Tx }
import ./debrief
import ./input { Input, Speech, Unusable }
import ./message { max_message_size }
import ./output
import ./post { Post }
import ./situation { Situation }
import ./state { database, Seat, State, Visit, VolunteerId }

const too_long = "That wasn't sent, since it's over {max_message_size.with_commas()} bytes."

pub fn serve(edit connection: listener.Connection, id: VolunteerId) {
  // Until the debrief, the record is read only for the screen of this volunteer's own seat.
  claim never uses State.entries_between except [show_debrief]
  claim never uses State.trial_numbers
  claim never uses State.trial
  claim never uses State.answer_line
  claim before output.send_screen(_, shown_to, _, _) {
    any State.seat(_, who) returned found { who == id and found == shown_to }
  }

  // They talk from that seat too.
  claim before chat(_, taken) {
    any State.seat(_, who) returned found { who == id and found == taken }
  }

  // The debrief is of their own conversation, and waits until that's over.
  claim before show_debrief(_, shown_to) {
    (any State.seat(_, who) returned found { who == id and found == shown_to })
      and any State.progress(_, asked) returned (_, is_over) {
        asked == shown_to.conversation and is_over
      }
  }

  // They agree and leave only for themselves.
  claim before ask_for_consent(_, asked) { asked.id == id }
  claim before wait_for_partner(_, waiting) { waiting.id == id }

  visit = database.state().visit(id)
  connection.idle_timeout = forever  // A volunteer may only listen. TCP keepalive drops a dead one.
  notify(edit connection, "You are volunteer {id}.")
  if not ask_for_consent(edit connection, visit) { return }
  seat = wait_for_partner(edit connection, visit) else return
  chat(edit connection, seat)
  show_debrief(edit connection, seat)
}

// Returns false if the volunteer would rather not take part.
fn ask_for_consent(edit connection: listener.Connection, visit: Visit) -> Bool {
  // Consent is saved only for this volunteer, straight after they've typed /agree.
  claim before State.agree(_, who, _) { who == visit }
  claim before save(_, _) { last read_input returned some(:agree) }

  if has_decided(database.state(), visit) { return true }
  for line in database.state().study().consent { notify(edit connection, line) }

  while not has_decided(database.state(), visit) {
    notify(edit connection, "Type /agree to take part, or disconnect if you'd rather not.")
    match read_input(edit connection, state => has_decided(state, visit)) else continue {
      :agree => _ = save(edit connection, (state, tx) => state.agree(visit, tx.now))
      :end => return false
      :speech(_) | :empty_reply => {}
    }
  }

  true
}

// On another connection, they may have agreed and then left before this one has noticed.
fn has_decided(state: State, visit: Visit) -> Bool {
  state.has_agreed(visit.id) or state.has_left_during(visit)
}

// Returns none if the volunteer leaves, on this connection or another.
fn wait_for_partner(edit connection: listener.Connection, visit: Visit) -> Seat? {
  // Only this volunteer leaves, straight after they've typed /end.
  claim before State.leave(_, who, _) { who == visit.id }
  claim before save(_, _) { last read_input returned some(:end) }

  if is_waiting(database.state(), visit) {
    notify(edit connection, "Thank you for agreeing. Please wait for a partner.")
  }

  while is_waiting(database.state(), visit) {
    match read_input(edit connection, state => not is_waiting(state, visit)) else continue {
      :end => _ = save(edit connection, (state, tx) => {
        tx.allow_when_full()
        state.leave(visit.id, tx.now)
      })
      :agree | :speech(_) | :empty_reply =>
        notify(edit connection, "That wasn't sent, since you have no partner yet.")
    }
  }

  if not database.state().has_left_during(visit) { return database.state().seat(visit.id) }
  notify(edit connection, "You have left. Your code will let you join again.")
  none
}

fn is_waiting(state: State, visit: Visit) -> Bool {
  state.seat(visit.id) is none and not state.has_left_during(visit)
}

// Returns once the conversation is over.
fn chat(edit connection: listener.Connection, seat: Seat) {
  // A volunteer speaks only from their own seat, and ends only their own conversation.
  claim before State.say(_, speaker, _, _, _) { speaker == seat }
  claim before State.reply(_, speaker, _, _, _) { speaker == seat }
  claim before State.end(_, ended, _) { ended == seat.conversation }

  id = seat.conversation
  (_, was_over) = database.state().progress(id)
  if not was_over {
    notify(
      edit connection,
      "You have a partner. Type a line to send it, /re and a line to quote their latest message, "
        + "or /end to finish.",
    )
  }

  var shown = 0
  loop {
    (count, is_over) = database.state().progress(id)
    output.send_screen(edit connection, seat, shown, count)
    shown = count
    if is_over { return }

    match read_input(edit connection, state => state.entry_count(id) > count) else continue {
      :agree => notify(edit connection, "You have already agreed.")
      :end => _ = save(edit connection, (state, tx) => {
        tx.allow_when_full()
        state.end(id, tx.now)
      })
      :speech(speech) => speak(edit connection, seat, speech)
      :empty_reply => notify(edit connection, "That wasn't sent, since it has no text.")
    }
  }
}

// Saves a message or a reply, or else tells the volunteer why it wasn't sent.
fn speak(edit connection: listener.Connection, seat: Seat, speech: Speech) {
  situation = Situation.gather(seat.conversation)
  sending = save(edit connection, (state, tx) => match speech {
    :message(text) => state.say(seat, Post(text), situation, tx.now)
    :reply(text) => state.reply(seat, text, situation, tx.now)
  }) else return

  notify(edit connection, match sending {
    :sent => return
    :nothing_to_quote => "That wasn't sent, since there's nothing to reply to."
    :too_long => too_long
    :after_end => "That wasn't sent, since the conversation had ended."
  })
}

fn show_debrief(edit connection: listener.Connection, seat: Seat) {
  claim before State.entries_between(_, id, _, _) { id == seat.conversation }
  claim before debrief.line(_, reader) { reader == seat.side }

  (count, is_over) = database.state().progress(seat.conversation)
  if not is_over {
    panic("a debrief would show the partner's exchanges too soon")
  }

  notify(edit connection, debrief.heading)
  output.send_record(
    edit connection,
    seat.conversation,
    count,
    (_, entry) => debrief.line(entry, seat.side),
  )
  notify(edit connection, debrief.closing)
}

// Waits for the volunteer's next line. Returns none if `has_news` comes true first, or if the line
// is blank, or is unusable and they've been told so.
fn read_input(
  edit connection: listener.Connection,
  has_news: pure fn(State) -> Bool uses nothing,
) -> Input? {
  input.read(edit connection, has_news) catch Unusable(reason) {
    notify(edit connection, match reason {
      :too_long => too_long
      :not_plain_text => "That wasn't sent, since it isn't plain text in UTF-8."
    })

    none
  }
}

// Makes a change. If that fails, it tells the volunteer and returns none.
fn save<T: Copy + Owned>(
  edit connection: listener.Connection,
  change: pure fn(edit State, edit Tx) -> T uses nothing,
) -> T? {
  database.change(
    rules.no_caller(),
    (state, tx) => change(edit state, edit tx),
  ) catch error.Error(failure) {
    Log.line("can't save a volunteer's change: {failure}")
    outcome = if failure.had_no_effect() { "didn't go" } else { "may not have gone" }
    notify(edit connection, "Sorry, that {outcome} through.")
    return none
  }
}

fn notify(edit connection: listener.Connection, notice: Str) { connection.send("* {notice}\n") }
