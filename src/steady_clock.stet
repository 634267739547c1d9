// The running relay keeps its own times by the steady clock, so that they stay in the past if the
// machine's date is set back. A conversation's rules go by the date.

// This rounds down to a whole millisecond, as a change's time does.
pub fn date_of(time: MonotonicTime) -> Moment {
  elapsed = Clock.monotonic() - time
  Moment.from_ms((Clock.now() - elapsed).ms())
}
