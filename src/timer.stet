// Asks each question and ends each exchange as it falls due.
//
// `jobs.when_due` won't do here, since it runs on through a shutdown, when nobody can answer, and
// its step can't be told anything that isn't in the store.
import tasks
import server/listener
import server/rules
import ./presence
import ./state { ConversationId, database, draw_lot }

// The longest that it takes to try a failed step again, or to notice that the clock has been reset.
const longest_sleep = 1s

const steps_at_once = 100

// Returns once the relay is stopping.
pub fn run() {
  while not listener.is_stopping() and not tasks.is_canceled() {
    due = database.state().due_by(Clock.now())
    failed = tasks.map(due, max_tasks: steps_at_once, id => if advance(id) { none } else { id })
    sleep_until_due(except: Set.of(failed.filter_map(id => id)))
  }
}

// Returns false if the step failed.
fn advance(id: ConversationId) -> Bool {
  tasks.isolated(() => {
    present = presence.in_conversation(id)
    database.change(
      rules.no_caller(),
      (state, tx) => state.advance(id, present, tx.now, draw_lot()),
    )
  }) catch failure {
    Log.line("can't advance conversation {id}: {failure}")
    return false
  }

  true
}

// This may return early. The conversations in `except` are overdue, and mustn't hold up the others.
fn sleep_until_due(except: Set<ConversationId>) {
  next = database.state().next_due(except)
  sleep = min(next.map(at => at - Clock.now()) else forever, longest_sleep)
  news = database.watch(state => state.next_due(except) != next) catch _ {
    _ = tasks.sleep(sleep)
    return
  }

  _ = news.key.wait_until(sleep, () => news.is_due())
}
