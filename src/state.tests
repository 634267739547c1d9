import csv
import random
import server/saved_state { fake_tx, run_rules }
import ./debrief
import ./model { Model, Timing, Word }
import ./reports
import ./study { Condition, Pace }

const design = Study {
  consent: ["Read me."],
  conditions: [
    Condition { name: "hedge", phrases: ["maybe"], questions: ["maybe?"] },
    Condition { name: "vague", phrases: ["thing"], questions: ["thing?"] },
  ],
  acknowledgement: "ok",
  pace: Pace {
    min_lull: 1s,
    max_lull: 3s,
    answer_pause: 2s,
    max_hold: 4s,
    min_gap: 7s,
    min_gap_messages: 2,
  },
}

const design_with_control = Study {
  ..design,
  conditions: [
    design.conditions[0],
    Condition { name: "vague", phrases: ["thing"], control: true },
  ],
}

fn with_conversations(count: Int, study: Study = design) -> State {
  var state = State {}
  expect state.adopt_study(study)
  for i in 0..count {
    (a, b) = (state.invite("a{i}"), state.invite("b{i}"))
    for id in [a, b] { state.agree(state.visit(id), Moment.epoch()) }
    _ = state.pair(a, b)
  }

  state
}

fn State.whole_record(self, id: ConversationId) -> List<Entry> {
  @entries_between(id, 0, @entry_count(id)).map(((_, entry)) => entry)
}

const far_future = Moment.from_seconds(1 << 32)

const all_along = Situation {
  uptime: Uptime { resumed_at: Moment.epoch(), pulse_at: far_future },
  a_connected_since: Moment.epoch(),
  b_connected_since: Moment.epoch(),
  lot: 0,
}

fn State.say_at(edit self, seat: Seat, text: Message, now: Moment) -> Bool {
  @say(seat, Post(text), all_along, now) is :sent
}

fn State.advance_at(edit self, id: ConversationId, now: Moment) { @advance(id, all_along, now) }

test "a conversation ends when its record is full" {
  var state = with_conversations(1)
  seat = Seat { conversation: ConversationId(1), side: :a }
  for _ in 0..10_000 { expect state.say_at(seat, "hello", Moment.epoch()) }
  expect state.say(seat, Post("hello"), all_along, Moment.epoch()) == :after_end
  expect state.progress(seat.conversation) == (10_001, true)
}

test "the tally takes its limit from the study" {
  var state = State {}
  expect state.adopt_study(Study { ..design, max_lead: 3 })
  expect state.tally.max_lead == 3 and state.tally.counts == [0, 0]
}

// ## The rules of every change

// Returns the name of the rule that refuses a change to a state with a conversation between
// volunteers 1 and 2, in which volunteer 3 has only been invited.
fn rule_broken_by(change: fn(edit State)) -> Text {
  var before = after_answer()
  _ = before.invite("c")
  var after = copy before, tx = fake_tx("", Moment.epoch())
  tx.skip_proof()
  change(edit after)
  run_rules(before, after, edit tx)
  tx.broken_rule.map(rule => rule.text()) else "none"
}

fn State.tamper(edit self, id: Int, change: fn(edit Volunteer)) {
  expect @volunteers.update(VolunteerId(id), volunteer => change(edit volunteer))
}

test "a change can't seat a volunteer who hasn't agreed" {
  expect rule_broken_by(state => state.agree(state.visit(VolunteerId(3)), Moment.epoch())) == "none"
  expect rule_broken_by(state => state.tamper(3, volunteer => { volunteer.seat = ann }))
    == "only a volunteer who has agreed is in a conversation"
}

test "a change can't leave a volunteer both seated and gone" {
  expect rule_broken_by(state => state.tamper(1, volunteer => { volunteer.has_left = true }))
    == "only a volunteer who has agreed is in a conversation"
}

test "a change can't move or remove a volunteer, or invite one as having agreed" {
  agreed = Volunteer { code_hash: [0; 32], agreed_at: Moment.epoch() }
  expect rule_broken_by(state => match each(0..6) {
    0 => state.tamper(1, volunteer => { volunteer.seat = bo })
    1 => state.tamper(1, volunteer => { volunteer.seat = none })
    2 => state.tamper(1, volunteer => { volunteer.agreed_at = Moment.from_seconds(1) })
    3 => state.tamper(1, volunteer => { volunteer.code_hash = [0; 32] })
    4 => state.volunteers.remove(VolunteerId(3))
    else => state.volunteers.put(VolunteerId(4), agreed)
  }) == "a volunteer starts without consent, and keeps their code, consent and seat"
}

test "a change can't edit or remove an entry" {
  key = (ann.conversation, 2)
  expect rule_broken_by(state => if each(true, false) {
    state.entries.put(key, Entry { at: Moment.epoch(), event: :ended })
  } else {
    state.entries.remove(key)
  }) == "an entry in the record is never changed or removed"
}

// ## When the timer is late

const ann = Seat { conversation: ConversationId(1), side: :a }
const bo = Seat { conversation: ConversationId(1), side: :b }

// Ann has answered a question at 2 s, so her exchange should end at 4 s.
fn after_answer() -> State {
  var state = with_conversations(1)
  expect state.say_at(ann, "maybe", Moment.from_seconds(0))
  state.advance_at(ann.conversation, Moment.from_seconds(1))
  expect state.say_at(ann, "teal", Moment.from_seconds(2))
  state
}

fn State.events_after_answer(self) -> List<Event> {
  @whole_record(ann.conversation)[3..].map(entry => entry.event)
}

test "an exchange whose time is up doesn't hold the partner's message" {
  var state = after_answer()
  ms = each(3_999, 4_000, 4_300)
  expect state.say_at(bo, "got it", Moment.from_ms(ms))
  expect state.events_after_answer()
    == if ms < 4_000 {
      [:held(:b, Post("got it"))]
    } else {
      [:acknowledgement(:a, "ok"), :said(:b, Post("got it"))]
    }
}

test "the asked volunteer's line is hidden until their exchange has really ended" {
  var state = after_answer()
  expect state.say_at(ann, "or green", Moment.from_ms(4_300))
  expect state.events_after_answer() == [:answer(:a, Post("or green"))]
}

// ## Replies

// Returns the reply as its sender sees it, or else why it was refused.
fn State.reply_at(edit self, seat: Seat, text: Message, seconds: Int) -> Text {
  sending = @reply(seat, text, all_along, Moment.from_seconds(seconds))
  if sending is not :sent { return sending.name }
  count = @entry_count(seat.conversation)
  @screen(seat, count - 1, count).trim()
}

test "a reply quotes the partner's latest own words, in its own conversation" {
  var state = with_conversations(2)
  expect state.say_at(bo, "red?", Moment.epoch()) and state.say_at(bo, "blue?", Moment.epoch())
  expect state.say_at(Seat { ..bo, conversation: ConversationId(2) }, "hm", Moment.epoch())
  expect state.reply_at(ann, "yes", 0) == "you: [re: blue?] yes"
  expect state.reply_at(ann, "dark", 0) == "you: [re: blue?] dark"
  expect state.reply_at(bo, "good", 0) == "you: [re: dark] good"
}

test "a reply that's refused leaves no entry" {
  var state = with_conversations(1)
  expect state.say_at(ann, "hi", Moment.epoch())
  expect state.reply_at(ann, "hello?", 0) == "nothing_to_quote"
  expect state.reply_at(bo, "x".repeat(1_992), 0) == "too_long"
  state.end(ann.conversation, Moment.epoch())
  expect state.reply_at(bo, "bye", 0) == "after_end"
  expect state.entry_count(ann.conversation) == 2
}

test "an answer quotes the question, and stays hidden even if the timer is late" {
  var state = after_answer()
  expect state.say_at(bo, "got it", Moment.from_seconds(2))
  expect state.reply_at(ann, "or green", each(3, 5)) == "you: [re: maybe?] or green"
  expect state.screen(bo, 0, state.entry_count(bo.conversation)) == "partner: maybe\nyou: got it\n"
}

test "the partner never quotes an exchange, whether it's open, overdue or over" {
  var state = after_answer()
  seconds = each(3, 5)
  if each(false, true) {
    state.advance_at(ann.conversation, Moment.from_seconds(seconds))
  }

  expect state.reply_at(bo, "ok", seconds) == "you: [re: maybe] ok"
}

test "after an exchange, a reply passes over the lines that were inserted" {
  var state = with_conversations(1, Study { ..design, acknowledgement: each(some("ok"), none) })
  has_spoken = each(false, true)
  if has_spoken { expect state.say_at(bo, "which?", Moment.epoch()) }
  expect state.say_at(ann, "maybe", Moment.epoch())
  state.advance_at(ann.conversation, Moment.from_seconds(1))
  expect state.reply_at(ann, "teal", 2) == "you: [re: maybe?] teal"
  state.advance_at(ann.conversation, Moment.from_seconds(4))
  expect state.reply_at(ann, "so", 5)
    == if has_spoken { "you: [re: which?] so" } else { "nothing_to_quote" }
}

test "a held reply keeps its quotation, and its own words can be quoted once it's released" {
  var state = after_answer()
  expect state.reply_at(bo, "got it", 3) == "you: [re: maybe] got it"
  state.advance_at(ann.conversation, Moment.from_seconds(4))
  expect state.screen(ann, 4, 6) == "partner: ok\npartner: [re: maybe] got it\n"
  expect state.reply_at(ann, "good", 5) == "you: [re: got it] good"
}

// ## A model

// Works out the reader's screen and their partner's from nothing but the words of a debrief.
fn screens_from_debrief(text: Str) -> (List<Text>, List<Text>) {
  var mine = List<Text>(), theirs = List<Text>()
  for line in text.lines() {
    (label, rest) = line.cut_text(": ")
    message = rest else panic("a line has no message")
    match label.cut(',').0 {
      "  you" => {
        mine.push("you: {message}")
        theirs.push("partner: {message}")
      }
      "  partner" => {
        mine.push("partner: {message}")
        theirs.push("you: {message}")
      }
      "! written by you" => mine.push("you: {message}")
      "! written by your partner" => theirs.push("you: {message}")
      "! sent to you" | "! passed on to you" => mine.push("partner: {message}")
      "! sent to your partner" | "! passed on to your partner" => theirs.push("partner: {message}")
      else => panic("a line has an unknown label")
    }
  }

  (mine, theirs)
}

type Pause = Int where 0 <= it <= 5

// `outage` is how long the relay is down or frozen just before the message, if it is. The sender
// connects if they have to, and if `hangs_up` they disconnect straight afterward.
data Step {
  conversation: Int where 0 <= it <= 1,
  side: Side,
  word: Word,
  is_reply: Bool,
  pause: Pause,
  outage: Pause?,
  is_freeze: Bool,
  hangs_up: Bool,
}

// `design`, as the model takes it.
const timing = Timing {
  min_lull: 1_000,
  max_lull: 3_000,
  answer_pause: 2_000,
  max_hold: 4_000,
  min_gap: 7_000,
}

fn Situation.set_connected(edit self, side: Side, since: Moment?) {
  if side is :a { @a_connected_since = since } else { @b_connected_since = since }
}

// The cells of a conversation's trials, from `volunteer` on.
fn State.trial_cells(self, mark: Mark) -> List<List<Text>> {
  var text = ""
  for number in @trial_numbers(mark) {
    trial = @trial(mark, number)
    reports.write_trial_row(
      @study(),
      trial,
      @volunteer_in(trial.seat),
      index => @answer_line(trial, index),
      piece => text.add(piece),
    )
  }

  csv.rows(text, ',').map(cells => copy cells[3..])
}

// Returns the number of trials.
fn compare_with_model(steps: [Step], has_control: Bool) -> Int {
  var state = with_conversations(2, if has_control { design_with_control } else { design })
  var models = [Model(timing, 1, has_control), Model(timing, 1, has_control)]
  var lead = 0
  var now = 0
  var situations = [Situation { ..all_along, a_connected_since: none, b_connected_since: none }; 2]
  var marked = List<(Mark, List<List<Text>>)>()
  ids = [ConversationId(1), ConversationId(2)]
  for number, step in steps {
    if step.outage is some(seconds) {
      now += seconds
      for i in 0..2 {
        situations[i].uptime.resumed_at = Moment.from_seconds(now)
        if step.is_freeze {
          models[i].resume(now * 1_000)
        } else {
          for side in Side.all { situations[i].set_connected(side, none) }
          models[i].restart(now * 1_000)
        }
      }
    }

    situations[step.conversation].set_connected(
      step.side,
      situations[step.conversation].connected_since(step.side) else Moment.from_seconds(now),
    )
    tail = ["", ", well", ` "so"`, " [re: é] {"é".repeat(22 + number % 3)}"][number % 4]
    text = Message.of("{step.word.name} {number}{tail}") else panic("that's a message")
    seat = Seat { conversation: ids[step.conversation], side: step.side }
    if step.is_reply {
      was_sent = models[step.conversation].reply(Int(step.side), text, now * 1_000)
      expect state.reply(seat, text, situations[step.conversation], Moment.from_seconds(now))
        == if was_sent { :sent } else { :nothing_to_quote }
    } else {
      expect state.say(seat, Post(text), situations[step.conversation], Moment.from_seconds(now))
        == :sent
      models[step.conversation].say(Int(step.side), text, now * 1_000)
    }

    if step.hangs_up {
      situations[step.conversation].set_connected(step.side, none)
      models[step.conversation].hang_up(Int(step.side), now * 1_000)
    }

    for _ in 0..step.pause {
      now += 1
      for i, id in ids {
        state.advance(id, situations[i], Moment.from_seconds(now))
        models[i].tick(now * 1_000, edit lead)
      }
    }

    rows = models[step.conversation].trials.map(trial => trial.cells(2 * step.conversation + 1))
    marked.push((state.mark(ids[step.conversation]), rows))
  }

  expect state.tally.counts[0] - state.tally.counts[1] == lead
  for i, id in ids {
    state.end(id, Moment.from_seconds(now))
    models[i].release(now * 1_000)
    marked.push((state.mark(id), models[i].trials.map(trial => trial.cells(2 * i + 1))))
    record = state.whole_record(id)
    for side in Side.all {
      (mine, theirs) = (models[i].screen(Int(side)), models[i].screen(1 - Int(side)))
      expect record.filter_map(entry => entry.event.seen_by(side)).map(line => "{line}") == mine
      expect screens_from_debrief(record.map(entry => debrief.line(entry, side)).join(""))
        == (mine, theirs)
    }
  }

  // Each mark still gives the trials as they were when it was made.
  for (mark, rows) in marked { expect state.trial_cells(mark) == rows }

  state.tally.counts.sum()
}

test "the screens, the debriefs and the trials agree with the model" (steps: List<Step>) {
  for has_control in [false, true] { _ = compare_with_model(steps, has_control) }
}

const said = Step {
  conversation: 0,
  side: :a,
  word: :thing,
  is_reply: false,
  pause: 0,
  outage: none,
  is_freeze: false,
  hangs_up: false,
}

test "they agree when a volunteer returns from an outage with a reply that's refused" {
  outage: Pause = each(1, 2)
  trials = compare_with_model([said, Step { ..said, is_reply: true, pause: 1, outage }], false)
  expect trials == if outage == 1 { 1 } else { 0 }
}

test "they agree when a volunteer reconnects after a freeze, before a trial that's late" {
  hangs_up = each(false, true)
  refused = Step { ..said, is_reply: true }
  thawed = Step { ..refused, outage: 2, is_freeze: true, hangs_up }
  trials = compare_with_model([said, thawed, Step { ..refused, pause: 1 }, refused], false)
  expect trials == if hangs_up { 0 } else { 1 }
}

test "they agree over a long session with many trials" {
  var rng = random.new(each(1, 2, 3))
  steps = List.filled_by(600, _ => Step {
    conversation: rng.below(2),
    side: Side.all[rng.below(2)],
    word: Word.all[rng.below(3)],
    is_reply: rng.below(3) == 0,
    pause: rng.below(4),
    outage: if rng.below(20) == 0 { rng.below(6) } else { none },
    is_freeze: rng.below(2) == 0,
    hangs_up: rng.below(10) == 0,
  })

  expect compare_with_model(steps, each(false, true)) > 40
}
