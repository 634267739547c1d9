// One conversation, written from README.md and sharing no code with the relay. It counts
// milliseconds, numbers the volunteers 0 and 1, and writes straight to their screens.
//
// Its study asks "maybe?" and "thing?" about those words, acknowledges with "ok", and wants two
// messages between trials. If `has_control` is set, "thing" is a control.

pub type Word = maybe | thing | hello

pub data Timing { min_lull: Int, max_lull: Int, answer_pause: Int, max_hold: Int, min_gap: Int }

pub data ShownLine { who: Int, text: Text, at: Int }

// A row of `trials`, which is filled in as things happen.
pub data ModelTrial {
  who: Int,
  at: Int,
  phrase: Text,
  outcome: Text = "control",
  trigger: Text,
  question: Text = "",
  latency_ms: Int? = none,
  answer: List<Text> = [],
  held_lines: Int = 0,
  next_ms: Int? = none,
  next: Text = "",
}

pub type Model {
  timing: Timing,
  max_lead: Int,
  has_control: Bool,
  pub readonly lines: List<ShownLine> = [],
  pub readonly trials: List<ModelTrial> = [],
  latest: (Int, Text, Text, Int)? = none,  // who spoke last, their message, its own words, and when
  connected: Set<Int> = Set(),
  asked: Int? = none,
  answered_at: Int? = none,
  held: List<(Text, Int)> = [],
  held_words: Text? = none,       // the own words of the latest held message
  heard: Map<Int, Text> = Map(),  // the own words of the latest message that each was passed
  last_trial_at: Int = -100_000,
  messages_since: Int = 100,
}

pub fn Model.new(timing: Timing, max_lead: Int, has_control: Bool) -> Model {
  Model { timing, max_lead, has_control }
}

pub fn Model.screen(self, who: Int) -> List<Text> {
  @lines.filter(line => line.who == who).map(line => line.text)
}

fn Model.show(edit self, who: Int, text: Str, at: Int) { @lines.push(ShownLine { who, text, at }) }

pub fn Model.say(edit self, who: Int, text: Str, now: Int) { @send(who, text, text, now) }

// Returns false if there's nothing to reply to.
pub fn Model.reply(edit self, who: Int, words: Str, now: Int) -> Bool {
  @connected.add(who)
  original: Text = if @asked == who {
    @trials[@trials.size - 1].question.trim_prefix("partner: ")
  } else {
    @heard.get(who) else return false
  }

  var quote = ""
  for i, c in original.char_list() {
    if i < 40 { quote.push_char(c) } else if i == 40 { quote.add("...") }
  }

  @send(who, "[re: {quote}] {words}", words, now)
  true
}

fn Model.send(edit self, who: Int, text: Str, words: Str, now: Int) {
  @connected.add(who)
  @show(who, "you: {text}", now)
  @add_to_trial(who, "you: {text}", now)
  if @asked is none {
    @show(1 - who, "partner: {text}", now)
    @heard[1 - who] = words
    @latest = (who, text, words, now)
    @messages_since += 1
  } else if @asked == who {
    @answered_at = now
  } else {
    @held.push((text, now))
    @held_words = words
  }
}

fn Model.add_to_trial(edit self, who: Int, line: Str, now: Int) {
  edit trial = @trials.last() else return
  if @asked == who {
    trial.latency_ms = trial.latency_ms else (now - trial.at)
    trial.answer.push(line)
  } else if who == trial.who and trial.next_ms is none {
    trial.next_ms = now - trial.at
    trial.next = line
  } else if @asked is not none {
    trial.held_lines += 1
  }
}

pub fn Model.hang_up(edit self, who: Int, now: Int) {
  @connected.swap_remove(who)
  @pass_over_if_away(now)
}

// The relay has started again, so nobody is connected.
pub fn Model.restart(edit self, now: Int) {
  @connected.clear()
  @resume(now)
}

// An outage or a freeze is over, so an exchange's waits begin again.
pub fn Model.resume(edit self, now: Int) {
  @pass_over_if_away(now)
  if @answered_at is not none { @answered_at = now }
  for edit message in @held { message.1 = now }
}

// A trial that's late needs its volunteer to have been connected ever since it fell due.
fn Model.pass_over_if_away(edit self, now: Int) {
  if @latest is some((who, _, _, at))
      and not @connected.has(who)
      and now > max(at + @timing.min_lull, @last_trial_at + @timing.min_gap) {
    @latest = none
  }
}

// `lead` is how many more trials "maybe" has had than "thing", over all conversations.
pub fn Model.tick(edit self, now: Int, edit lead: Int) {
  if @asked is some(who) {
    is_answered = @answered_at is some(at) and now - at >= @timing.answer_pause
    if is_answered or @held.any(((_, at)) => now - at >= @timing.max_hold) {
      if @answered_at is not none { @show(who, "partner: ok", now) }
      @release(now)
    }

    return
  }

  (who, text, words, at) = copy @latest else return
  if now - at < @timing.min_lull or now - @last_trial_at < @timing.min_gap { return }
  if @messages_since < 2 { return }
  @latest = none
  if not @connected.has(who) { return }
  (question, change) = if words.contains("maybe") {
    ("maybe?", 1)
  } else if words.contains("thing") {
    ("thing?", -1)
  } else {
    return
  }

  if now - at > @timing.max_lull or (lead + change).abs() > @max_lead { return }

  lead += change
  @last_trial_at = now
  @messages_since = 0
  trial = ModelTrial { who, at: now, phrase: question.trim_suffix("?"), trigger: "you: {text}" }
  if @has_control and question == "thing?" { return @trials.push(trial) }
  @trials.push(ModelTrial { ..trial, outcome: "open", question: "partner: {question}" })
  @show(who, "partner: {question}", now)
  @asked = who
}

pub fn Model.release(edit self, now: Int) {
  who = @asked else return
  for (text, _) in replace(edit @held, []) { @show(who, "partner: {text}", now) }
  if @held_words.take() is some(words) { @heard[who] = words }
  @trials[@trials.size - 1].outcome = if @answered_at is none { "unanswered" } else { "answered" }
  @asked = none
  @answered_at = none
}

// The cells from `volunteer` on. The model's volunteer 0 has the number `first_volunteer`.
pub fn ModelTrial.cells(self, first_volunteer: Int) -> List<Text> {
  [
    "{first_volunteer + @who}",
    if @phrase == "maybe" { "hedge" } else { "vague" },
    @phrase,
    @outcome,
    @trigger,
    @question,
    @latency_ms.map(ms => "{ms}") else "",
    "{@answer.size}",
    @answer.join("\t"),
    "{@held_lines}",
    @next_ms.map(ms => "{ms}") else "",
    @next,
  ]
}
