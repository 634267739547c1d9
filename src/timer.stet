// Begins each trial and ends each exchange as it falls due.
import tasks
import server/jobs
import server/listener
import server/rules
import ./outages { Outages }
import ./situation { Situation }
import ./state { ConversationId, database, Timer }

// The longest that it takes to try a change again, or to notice that the clock has been reset.
const longest_sleep = 1s

const changes_at_once = 100

pub fn run() {
  _ = tasks.all(outages.keep_pulse, () => keep_time(:exchange_end), () => keep_time(:trial))
}

// This stops once a shutdown begins. One can take seconds, in which nobody can answer.
fn keep_time(timer: Timer) {
  while not listener.is_stopping() and not tasks.is_canceled() {
    due = database.state().due_by(timer, Clock.now())
    failed = tasks
      .map(due, max_tasks: changes_at_once, id => if advance(id) { none } else { id })
      .filter_map(id => id)
    if timer is :exchange_end and not failed.is_empty() {
      end_exchanges_as_job()
    } else {
      sleep_until_due(timer, except: Set.of(failed))
    }
  }
}

// Does whatever is due in a conversation. Returns false if the change failed.
fn advance(id: ConversationId) -> Bool {
  tasks.isolated(() => {
    situation = Situation.gather(id)
    database.change(rules.no_caller(), (state, tx) => {
      tx.allow_when_full()
      state.advance(id, situation, tx.now)
    })
  }) catch failure {
    Log.line("can't advance conversation {id}: {failure}")
    return false
  }

  true
}

// Unlike a change of our own, the library's step can release large messages when memory is full.
// But it can't ask whether the relay has been frozen, so it only runs while our answer is fresh.
fn end_exchanges_as_job() {
  // The end of an exchange doesn't depend on who is connected, and needs no lot.
  situation = Situation {
    uptime: Outages.take_pulse(),
    a_connected_since: none,
    b_connected_since: none,
    lot: 0,
  }

  tasks.limit_waits(
    longest_sleep,
    () => jobs.when_due(
      database,
      state => state.exchange_ends(),
      (state, tx, id) => state.advance(id, situation, tx.now),
    ),
  )
}

// This may return early. The conversations in `except` are overdue, and mustn't hold up the others.
fn sleep_until_due(timer: Timer, except: Set<ConversationId>) {
  next = database.state().next_due(timer, except)
  sleep = min(next.map(at => at - Clock.now()) else forever, longest_sleep)
  news = database.watch(state => state.next_due(timer, except) != next) catch _ {
    _ = tasks.sleep(sleep)
    return
  }

  _ = news.key.wait_until(sleep, () => news.is_due())
}
