// Begins each trial and ends each exchange as it falls due.
import tasks
import server/jobs
import server/listener
import server/rules
import ./conversation { Presence }
import ./presence { Present }
import ./state { ConversationId, database, draw_lot }

// The longest that it takes to try a trial again, or to notice that the clock has been reset.
const longest_sleep = 1s

const trials_at_once = 100

// Both of these stop once a shutdown begins. One can take seconds, in which nobody can answer.
pub fn run() { _ = tasks.all(end_exchanges, begin_trials) }

// Unlike a change of our own, the library's step can release large messages when memory is full.
fn end_exchanges() {
  started = Present.relay_started()
  jobs.when_due(
    database,
    state => state.exchange_ends(),
    (state, tx, id) => {
      // Who is connected makes no difference to an exchange.
      present = Presence { relay: presence.by_the_clock(started), a: none, b: none }
      state.advance(id, present, tx.now, draw_lot())
    },
  )
}

// `jobs.when_due` won't do here, since its step can't ask who is connected.
fn begin_trials() {
  while not listener.is_stopping() and not tasks.is_canceled() {
    due = database.state().trials_due_by(Clock.now())
    failed =
      tasks.map(due, max_tasks: trials_at_once, id => if begin_trial(id) { none } else { id })
    sleep_until_due(except: Set.of(failed.filter_map(id => id)))
  }
}

// Begins a trial that's due, or passes its message over. Returns false if the change failed.
fn begin_trial(id: ConversationId) -> Bool {
  tasks.isolated(() => {
    present = presence.in_conversation(id)
    database.change(rules.no_caller(), (state, tx) => {
      tx.allow_when_full()
      state.advance(id, present, tx.now, draw_lot())
    })
  }) catch failure {
    Log.line("can't advance conversation {id}: {failure}")
    return false
  }

  true
}

// This may return early. The conversations in `except` are overdue, and mustn't hold up the others.
fn sleep_until_due(except: Set<ConversationId>) {
  next = database.state().next_trial_due(except)
  sleep = min(next.map(at => at - Clock.now()) else forever, longest_sleep)
  news = database.watch(state => state.next_trial_due(except) != next) catch _ {
    _ = tasks.sleep(sleep)
    return
  }

  _ = news.key.wait_until(sleep, () => news.is_due())
}
