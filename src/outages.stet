// An outage is time that the relay spends down or frozen. Nobody can answer during one, so it must
// never end an exchange. This is how an exchange hears of one:
//
// 1. The relay takes its pulse twice a second, and before each change that could end an exchange.
//    A long gap between two pulses was a freeze. The latest outage ended at `resumed_at`, which is
//    the pulse after that gap, or else the relay's start.
// 2. A pulse gives an `Uptime`, which the change is handed in its `Situation`.
// 3. `Conversation.advance` copies `resumed_at` into the open exchange, and neither of its waits
//    counts from before that. The exchange still falls due at its old time, and only then gets its
//    new one, so neither a start nor a freeze has to save anything.
// 4. The relay can also freeze after the pulse, while the change waits for its turn. So the waits
//    count only up to `Uptime.known_until`.
import tasks
import ./steady_clock

const pulse_period = 500ms

// If the relay hasn't been seen running for this long, it may have been frozen.
const freeze_limit = 1_500ms

// The relay was running without a break from `resumed_at` to `pulse_at`.
pub data Uptime { resumed_at: Moment, pulse_at: Moment }

// The time up to which a change that's made `now` can be sure that there's been no freeze. If the
// pulse is too old for that, the time since then is left for the next check to count.
pub fn Uptime.known_until(self, now: Moment) -> Moment {
  claim result == if now - @pulse_at < 1_500ms { now } else { @pulse_at }

  if now - @pulse_at < freeze_limit { now } else { @pulse_at }
}

// This is kept out of the store, which refuses even an unsaved change while its disk is failing.
pub shared port Outages = Monitor { take_pulse }

// A time at which the relay was running, by both clocks. A machine that's asleep moves only its
// date.
data Pulse { date: Moment, steady: MonotonicTime }

fn Pulse.now() -> Pulse { Pulse { date: Clock.now(), steady: Clock.monotonic() } }

pub type Monitor { resumed_at: MonotonicTime, last_pulse: Pulse }

pub fn Monitor.new() -> Monitor {
  now = Pulse.now()
  Monitor { resumed_at: now.steady, last_pulse: now }
}

// Whichever task gets here first after a freeze is the one that notices it.
pub fn Monitor.take_pulse(edit self) -> Uptime {
  now = Pulse.now()
  last = replace(edit @last_pulse, now)
  if max(now.date - last.date, now.steady - last.steady) >= freeze_limit {
    @resumed_at = now.steady
  }

  Uptime { resumed_at: steady_clock.date_of(@resumed_at), pulse_at: now.date }
}

// Keeps an idle relay from seeming frozen. This waits for nothing else, so a bad disk can't stop
// it.
pub fn keep_pulse() {
  while tasks.sleep(pulse_period) is :woke { _ = Outages.take_pulse() }
}
