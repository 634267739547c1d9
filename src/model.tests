// One conversation, written from README.md and sharing no code with the relay. It counts
// milliseconds, numbers the volunteers 0 and 1, and writes straight to their screens.
//
// Its study asks "maybe?" and "thing?" about those words, acknowledges with "ok", and wants two
// messages between trials. If `has_control` is set, "thing" is a control.

pub type Word = maybe | thing | hello

pub data Timing { min_lull: Int, max_lull: Int, answer_pause: Int, max_hold: Int, min_gap: Int }

pub data ShownLine { who: Int, text: Text, at: Int }

pub type Model {
  timing: Timing,
  max_lead: Int,
  has_control: Bool,
  pub readonly lines: List<ShownLine> = [],
  latest: (Int, Text, Int)? = none,  // who spoke last, what they said, and when
  connected: Set<Int> = Set(),
  asked: Int? = none,
  answered_at: Int? = none,
  held: List<(Text, Int)> = [],
  last_trial_at: Int = -100_000,
  messages_since: Int = 100,
}

pub fn Model.new(timing: Timing, max_lead: Int, has_control: Bool) -> Model {
  Model { timing, max_lead, has_control }
}

pub fn Model.screen(self, who: Int) -> List<Text> {
  @lines.filter(line => line.who == who).map(line => line.text)
}

fn Model.show(edit self, who: Int, text: Str, at: Int) { @lines.push(ShownLine { who, text, at }) }

pub fn Model.say(edit self, who: Int, text: Str, now: Int) {
  @connected.add(who)
  @show(who, "you: {text}", now)
  if @asked is none {
    @show(1 - who, "partner: {text}", now)
    @latest = (who, text, now)
    @messages_since += 1
  } else if @asked == who {
    @answered_at = now
  } else {
    @held.push((text, now))
  }
}

pub fn Model.hang_up(edit self, who: Int) { @connected.swap_remove(who) }

// The relay has started again, so nobody is connected, and an exchange's waits begin again.
pub fn Model.restart(edit self, now: Int) {
  @connected.clear()
  if @answered_at is not none { @answered_at = now }
  for edit message in @held { message.1 = now }
}

// `lead` is how many more trials "maybe" has had than "thing", over all conversations.
pub fn Model.tick(edit self, now: Int, edit lead: Int) {
  if @asked is some(who) {
    is_answered = @answered_at is some(at) and now - at >= @timing.answer_pause
    if is_answered or @held.any(((_, at)) => now - at >= @timing.max_hold) {
      if @answered_at is not none { @show(who, "partner: ok", now) }
      @release(now)
    }

    return
  }

  (who, text, at) = copy @latest else return
  if now - at < @timing.min_lull or now - @last_trial_at < @timing.min_gap { return }
  if @messages_since < 2 { return }
  @latest = none
  if not @connected.has(who) { return }
  (question, change) = if text.contains("maybe") {
    ("maybe?", 1)
  } else if text.contains("thing") {
    ("thing?", -1)
  } else {
    return
  }

  if now - at > @timing.max_lull or (lead + change).abs() > @max_lead { return }

  lead += change
  @last_trial_at = now
  @messages_since = 0
  if @has_control and question == "thing?" { return }
  @show(who, "partner: {question}", now)
  @asked = who
}

pub fn Model.release(edit self, now: Int) {
  who = @asked else return
  for (text, _) in replace(edit @held, []) { @show(who, "partner: {text}", now) }
  @asked = none
  @answered_at = none
}
