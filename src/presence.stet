// What only the running relay knows: how long it has been up.

pub shared port Present = Register { relay_since }

pub type Register { started: MonotonicTime }

pub fn Register.new() -> Register { Register { started: Clock.monotonic() } }

pub fn Register.relay_since(self) -> Moment { by_the_clock(@started) }

// Times are kept by the steady clock, so that they stay in the past if the machine's is set back.
// This rounds down to a whole millisecond, as a change's time does.
fn by_the_clock(time: MonotonicTime) -> Moment {
  elapsed = Clock.monotonic() - time
  Moment.from_ms((Clock.now() - elapsed).ms())
}
