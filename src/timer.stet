// Begins each trial and ends each exchange as it falls due.
import tasks
import server/listener
import server/rules
import ./outages { Outages }
import ./situation { Situation }
import ./state { ConversationId, database, end_exchanges_despite_full_memory, Timer }

// The longest that it takes to try a change again, or to notice that the clock has been reset. It's
// also how long `end_exchanges` relies on one pulse, so keep it under the limit for a freeze.
const longest_sleep = 1s

const changes_at_once = 100

pub fn run() {
  _ = tasks.all(outages.keep_pulse, end_exchanges, begin_trials)
}

// The timers stop once a shutdown begins. One can take seconds, in which nobody can answer.
fn is_running() -> Bool { not listener.is_stopping() and not tasks.is_canceled() }

// A trial that can't be saved is tried again after the next sleep.
fn begin_trials() {
  while is_running() {
    failed = advance_all_due(:trial)
    sleep_until_due(:trial, except: Set.of(failed))
  }
}

// Held messages have to be released even when memory is full. So if an end can't be saved, the time
// that this would have slept goes to trying it in the one way that works then.
fn end_exchanges() {
  while is_running() {
    failed = advance_all_due(:exchange_end)
    if failed.is_empty() {
      sleep_until_due(:exchange_end)
    } else {
      uptime = Outages.take_pulse()
      tasks.limit_waits(longest_sleep, () => end_exchanges_despite_full_memory(uptime))
    }
  }
}

// Returns the conversations whose change failed.
fn advance_all_due(timer: Timer) -> List<ConversationId> {
  due = database.state().due_by(timer, Clock.now())
  tasks
    .map(due, max_tasks: changes_at_once, id => if advance(id) { none } else { id })
    .filter_map(id => id)
}

// Does whatever is due in a conversation. Returns false if the change failed.
fn advance(id: ConversationId) -> Bool {
  tasks.isolated(() => {
    situation = Situation.gather(id)
    database.change(rules.no_caller(), (state, tx) => {
      tx.allow_when_full()
      state.advance(id, situation, tx.now)
    })
  }) catch failure {
    Log.line("can't advance conversation {id}: {failure}")
    return false
  }

  true
}

// This may return early. The conversations in `except` are overdue, and mustn't hold up the others.
fn sleep_until_due(timer: Timer, except: Set<ConversationId> = Set()) {
  next = database.state().next_due(timer, except)
  sleep = min(next.map(at => at - Clock.now()) else forever, longest_sleep)
  news = database.watch(state => state.next_due(timer, except) != next) catch _ {
    _ = tasks.sleep(sleep)
    return
  }

  _ = news.key.wait_until(sleep, () => news.is_due())
}
