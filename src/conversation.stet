// The rules of one conversation. Each step returns the events that it caused, and uses no port.
import server/store
import ./balance { could_use, is_eligible, Tally }
import ./events { delivered, Event, Side }
import ./message { Message }
import ./outages { Uptime }
import ./post { Post }
import ./situation { Situation }
import ./study { Pace, Study }

// An exchange ends early once this many messages are held, since each step saves all of them.
const max_held = 100

// The latest message, which a trial may be about if a lull follows. `text` has no quotation.
pub data Cue { side: Side, text: Message, at: Moment }

pub data Held { post: Post, sent_at: Moment }

pub Held is store.Row { post as "text" }

// An exchange begins with an inserted question. While it lasts, whatever the asked volunteer sends
// is their answer, and whatever the other one sends is held.
pub data Exchange {
  asked: Side,
  last_answer_at: Moment? = none,
  held: List<Held> = [],
  resumed_at: Moment? = none,  // Neither wait counts from before this (outages.stet).
}

pub type Phase = talking(Cue?) | asking(Exchange) | over

pub type Conversation {
  pub readonly pace: Pace,
  pub readonly phase: Phase = :talking(none),
  pub readonly last_trial_at: Moment? = none,
  pub readonly messages_since_trial: Size = 0,  // those that were passed straight on
  used: Map<Size, Size> = Map(),                // how many trials each condition has had here
}
  claim every method { @pace == old @pace }
  claim every method {
    if old @phase is :over { @phase is :over }
  }

pub Conversation is store.Row {
  last_trial_at as "last_question_at"
  messages_since_trial as "messages_since_question"
}

pub fn Conversation.new(pace: Pace) -> Conversation { Conversation { pace } }

// ## Terms for the claims

// `is_asking` is the code's own version, which the claims mustn't rely on.
pub spec fn is_asked(chat: Conversation, side: Side) -> Bool {
  chat.phase is :asking(exchange) and exchange.asked == side
}

// The partner's real messages that these events show to `viewer`.
pub spec fn received(events: [Event], viewer: Side) -> [Post] {
  events.filter_map(event => delivered(event, viewer))
}

// The partner's messages that `viewer` has yet to be shown.
pub spec fn owed(chat: Conversation, viewer: Side) -> [Post] {
  if chat.phase is :asking(exchange) and exchange.asked == viewer {
    exchange.held.map(held => held.post)
  } else {
    []
  }
}

// Whether these events show nothing to a volunteer whose partner is in an exchange.
spec fn keeps_secret(before: Conversation, events: [Event]) -> Bool {
  every side: Side {
    if is_asked(before, side) {
      every event in events { event.seen_by(side.other()) is none }
    }
  }
}

spec fn has_question(events: [Event]) -> Bool {
  any event in events { event is :question(_, _, _) }
}

pub spec fn has_trial(events: [Event]) -> Bool {
  any event in events { event.is_trial() }
}

spec fn has_acknowledgement(events: [Event]) -> Bool {
  any event in events { event is :acknowledgement(_, _) }
}

// Whether the answer has paused, or a held message has waited its time, or too many are held. A
// wait has to have passed since `start` too.
pub spec fn is_finished(exchange: Exchange, pace: Pace, start: Moment?, now: Moment) -> Bool {
  has_paused = exchange.last_answer_at is some(at)
    and now - at >= pace.answer_pause
    and now - (start else at) >= pace.answer_pause
  has_waited = exchange.held.first() is some(oldest)
    and now - oldest.sent_at >= pace.max_hold
    and now - (start else oldest.sent_at) >= pace.max_hold
  has_paused or has_waited or exchange.held.size >= 100
}

// Whether the study's pace allows a trial about `cue` at this time.
pub spec fn is_good_time(chat: Conversation, cue: Cue, now: Moment) -> Bool {
  is_lull = chat.pace.min_lull <= now - cue.at <= chat.pace.max_lull
  last = chat.last_trial_at else return is_lull
  is_lull
    and now - last >= chat.pace.min_gap
    and chat.messages_since_trial >= chat.pace.min_gap_messages
}

// Whether the cue's author is connected, and already was when the lull and the gap had both passed.
spec fn was_there(chat: Conversation, cue: Cue, situation: Situation) -> Bool {
  arrived = match cue.side {
    :a => situation.a_connected_since
    :b => situation.b_connected_since
  }

  arrived is some(at)
    and (at - cue.at <= chat.pace.min_lull
      or (chat.last_trial_at is some(last) and at - last <= chat.pace.min_gap))
}

// ## What the volunteers do

pub fn Conversation.is_asking(self, side: Side) -> Bool {
  @phase is :asking(exchange) and exchange.asked == side
}

pub fn Conversation.would_hold(self, side: Side) -> Bool {
  @phase is :asking(exchange) and exchange.asked != side
}

// This doesn't ask whether an exchange is overdue. Until `advance` ends it, the asked volunteer has
// seen nothing since the question, so what they send is still an answer.
pub fn Conversation.say(edit self, side: Side, post: Post, now: Moment) -> List<Event> {
  // **Delivery.** A message joins the end of what its sender's partner gets, unless it's an answer.
  spec is_relayed = old @phase is not :over and not is_asked(old self, side)
  claim received(result, side.other()) + owed(self, side.other())
    == owed(old self, side.other()) + if is_relayed { [post] } else { [] }
  claim received(result, side) == [] and owed(self, side) == owed(old self, side)
  claim if is_asked(old self, side) { keeps_secret(old self, result) }

  // **Recording.** A message makes one event, which shows it to its sender. An answer is recorded
  // as one, and the relay adds nothing of its own.
  claim if old @phase is :over {
    result == []
  } else {
    result.size == 1 and result[0].seen_by(side) == some(:you(post))
  }

  claim is_asked(old self, side) == (result == [:answer(side, post)])
  claim is_asked(old self, side.other()) == (result == [:held(side, post)])
  claim (@phase is :over) == (old @phase is :over) and not has_acknowledgement(result)

  // An exchange's times, which decide when it ends, are those of its own messages.
  claim if old @phase is :asking(was) and @phase is :asking(exchange) {
    if side == was.asked {
      exchange.last_answer_at == now and exchange.held == was.held
    } else {
      exchange.last_answer_at == was.last_answer_at
        and exchange.held == was.held + [Held { post, sent_at: now }]
    }
  }

  // Nothing is delivered during an exchange, and speaking doesn't start or end one.
  claim every viewer: Side { is_asked(self, viewer) == is_asked(old self, viewer) }
  claim if old @phase is :asking(_) { received(result, side.other()) == [] }

  // Only the latest message can be asked about, and only those passed straight on are counted.
  claim if @phase is :talking(cue) { cue == Cue { side, text: post.text, at: now } }
  claim @messages_since_trial
    == old @messages_since_trial + result.count(event => event is :said(_, _))
  claim not has_trial(result) and @last_trial_at == old @last_trial_at

  match edit @phase {
    :talking(cue) => {
      cue = Cue { side, text: post.text, at: now }
      @messages_since_trial += 1
      [:said(side, post)]
    }
    :asking(exchange) => if side == exchange.asked {
      exchange.last_answer_at = now
      [:answer(side, post)]
    } else {
      exchange.held.push(Held { post, sent_at: now })
      [:held(side, post)]
    }
    :over => []
  }
}

pub fn Conversation.end(edit self) -> List<Event> {
  // Whatever was held is delivered.
  claim every viewer: Side { received(result, viewer) == owed(old self, viewer) }
  claim @phase is :over and not has_trial(result) and keeps_secret(old self, result)
  claim every event in result { event is :released(_, _, _) | :ended }

  match replace(edit @phase, :over) {
    :talking(_) => [:ended]
    :asking(exchange) => exchange.releases() + [:ended]
    :over => []
  }
}

// ## What the relay does

// Returns when `advance` will next have something to do, unless someone speaks first.
pub fn Conversation.due(self) -> Moment? {
  // The timer is set for no later than a trial is allowed, or an exchange is finished. A full
  // exchange doesn't wait for the timer, since `State.say` ends it.
  claim every now: Moment {
    if @phase is :talking(some(cue)) and is_good_time(self, cue, now) {
      result is some(due) and due <= now
    }
  }

  claim every now: Moment {
    if @phase is :asking(exchange)
        and exchange.held.size < 100
        and is_finished(exchange, @pace, exchange.resumed_at, now) {
      result is some(due) and due <= now
    }
  }

  match @phase {
    :talking(cue) => @earliest_trial(try cue)
    :asking(exchange) => exchange.ends_at(@pace)
    :over => none
  }
}

pub fn Conversation.is_due(self, uptime: Uptime, now: Moment) -> Bool {
  if @phase is :asking(exchange) { return exchange.should_end(@pace, uptime.known_until(now)) }

  @due() is some(due) and due <= now
}

fn Conversation.earliest_trial(self, cue: Cue) -> Moment? {
  claim every now: Moment {
    if is_good_time(self, cue, now) { result is some(earliest) and earliest <= now }
  }

  lull_reached = cue.at + @pace.min_lull
  last = @last_trial_at else return lull_reached
  if @messages_since_trial < @pace.min_gap_messages { return none }
  max(lull_reached, last + @pace.min_gap)
}

// An exchange ends when the answer is finished, or when a message has been held for as long as it
// may. So a question stays open while nobody is waiting, and a slow answer is still captured.
fn Exchange.ends_at(self, pace: Pace) -> Moment? {
  answer_finished = @last_answer_at.map(at => @wait_start(at) + pace.answer_pause)
  oldest = @held.first() else return answer_finished
  if @held.size >= max_held { return oldest.sent_at }
  hold_expires = @wait_start(oldest.sent_at) + pace.max_hold
  min(hold_expires, answer_finished else hold_expires)
}

// `ends_at` only says when to look. This decides, and ends a full exchange even if the clock has
// been set back.
fn Exchange.should_end(self, pace: Pace, now: Moment) -> Bool {
  if @held.size >= max_held { return true }
  if @last_answer_at is some(at) and now - @wait_start(at) >= pace.answer_pause { return true }
  @held.first() is some(oldest) and now - @wait_start(oldest.sent_at) >= pace.max_hold
}

fn Exchange.wait_start(self, sent_at: Moment) -> Moment { max(sent_at, @resumed_at else sent_at) }

// Begins a trial or ends an exchange, if one of those is due.
pub fn Conversation.advance(
  edit self,
  study: Study,
  edit tally: Tally,
  situation: Situation,
  now: Moment,
) -> List<Event> {
  require tally.counts.size == study.conditions.size

  // **Eligibility and spacing.** A trial goes to whoever spoke last, about a phrase of theirs, at a
  // time that the study allows, if they were there when it fell due. It's counted.
  claim every event in result {
    if event is :question(side, _, choice) | :control(side, choice) {
      result.size == 1
        and old @phase is :talking(some(cue))
        and side == cue.side
        and is_eligible(choice, study.conditions, old tally, cue.text)
        and is_good_time(old self, cue, now)
        and was_there(old self, cue, situation)
        and @last_trial_at == now
        and @messages_since_trial == 0
        and tally.is_one_more(old tally, choice.condition)
    }
  }

  // A question opens an exchange. A control opens none, and leaves its message no other trial.
  claim every event in result {
    match event {
      :question(side, _, choice) => not study.conditions[choice.condition].control
        and @phase == :asking(Exchange { asked: side, last_answer_at: none, held: [] })
      :control(_, choice) => study.conditions[choice.condition].control and @phase is :talking(none)
      else => true
    }
  }

  claim if not has_trial(result) {
    tally == old tally
      and @last_trial_at == old @last_trial_at
      and @messages_since_trial == old @messages_since_trial
  }

  claim if @phase is :talking(some(_)) { @phase == old @phase }

  // Only a question opens an exchange, and its end shows nothing to the other volunteer.
  claim if @phase is :asking(_) and not has_question(result) { old @phase is :asking(_) }
  claim keeps_secret(old self, result)

  // When there may be a trial, there is one.
  claim if old @phase is :talking(some(cue))
      and is_good_time(old self, cue, now)
      and was_there(old self, cue, situation) {
    every i in 0..study.conditions.size {
      if could_use(study.conditions, old tally, i, cue.text) { has_trial(result) }
    }
  }

  // No held message is lost, repeated or reordered.
  claim every viewer: Side {
    received(result, viewer) + owed(self, viewer) == owed(old self, viewer)
  }

  // **Exchanges.** One ends as soon as it's finished, and no sooner, since the rest of its answer
  // would then go to the partner. Time from before the latest outage ended doesn't count.
  spec uptime = situation.uptime
  claim if old @phase is :asking(exchange) {
    if is_finished(exchange, @pace, uptime.resumed_at, uptime.known_until(now)) {
      @phase is :talking(none)
    } else {
      @phase == :asking(Exchange { ..exchange, resumed_at: uptime.resumed_at }) and result == []
    }
  }

  // **Acknowledgement.** It's sent only as an exchange ends, to a volunteer who has answered, in
  // the study's words. It comes once, before what was held.
  claim every i, event in result {
    if event is :acknowledgement(side, text) {
      i == 0
        and old @phase is :asking(exchange)
        and side == exchange.asked
        and exchange.last_answer_at is not none
        and study.acknowledgement == text
        and @phase is :talking(none)
    }
  }

  claim if old @phase is :asking(exchange)
      and is_finished(exchange, @pace, uptime.resumed_at, uptime.known_until(now)) {
    if exchange.last_answer_at is not none and study.acknowledgement is not none {
      has_acknowledgement(result)
    }
  }

  // The relay never writes a line as a volunteer's own, or ends their conversation.
  claim every event in result {
    event is :question(_, _, _) | :control(_, _) | :acknowledgement(_, _) | :released(_, _, _)
  }

  claim (@phase is :over) == (old @phase is :over)

  // One call does all that's due.
  claim not @is_due(uptime, now)

  if edit @phase is :asking(exchange) { exchange.resumed_at = situation.uptime.resumed_at }
  if not @is_due(situation.uptime, now) { return [] }

  match replace(edit @phase, :talking(none)) {
    :talking(some(cue)) if @was_away(cue, situation) => []
    :talking(some(cue)) => @begin_trial(cue, study, edit tally, now, situation.lot)
    :asking(exchange) => exchange.acknowledgement(study) + exchange.releases()
    :talking(none) | :over => panic("nothing is due then")
  }
}

// Whether the cue's author has been without a connection since a trial about it fell due. The
// timer can be late, as after an outage, so it isn't enough that they have one now.
fn Conversation.was_away(self, cue: Cue, situation: Situation) -> Bool {
  arrived = situation.connected_since(cue.side) else return true
  if arrived - cue.at <= @pace.min_lull { return false }
  last = @last_trial_at else return true
  arrived - last > @pace.min_gap
}

fn Conversation.begin_trial(
  edit self,
  cue: Cue,
  study: Study,
  edit tally: Tally,
  now: Moment,
  lot: Size,
) -> List<Event> {
  require tally.counts.size == study.conditions.size
  require @phase is :talking(none)

  if not @allows_trial(cue, now) { return [] }
  choice = balance.choose(study.conditions, tally, @used, cue.text, lot) else return []
  times_used = @used.get(choice.condition) else 0

  tally.add(choice.condition)
  @used[choice.condition] = times_used + 1
  @last_trial_at = now
  @messages_since_trial = 0

  condition = study.conditions[choice.condition]
  if condition.control { return [:control(cue.side, choice)] }
  @phase = :asking(Exchange { asked: cue.side })
  [:question(cue.side, condition.question_about(choice.phrase, times_used), choice)]
}

// `due` only says when to look. This decides, and does so by differences between times, which are
// exact where a sum could be clamped.
fn Conversation.allows_trial(self, cue: Cue, now: Moment) -> Bool {
  claim result == is_good_time(self, cue, now)

  silence = now - cue.at
  if silence < @pace.min_lull or silence > @pace.max_lull { return false }
  last = @last_trial_at else return true
  now - last >= @pace.min_gap and @messages_since_trial >= @pace.min_gap_messages
}

// Without this, the partner would seem to ignore an answer that they had asked for.
fn Exchange.acknowledgement(self, study: Study) -> List<Event> {
  if @last_answer_at is none { return [] }
  [:acknowledgement(@asked, study.acknowledgement else return [])]
}

fn Exchange.releases(self) -> List<Event> {
  claim received(result, @asked) == @held.map(held => held.post)
  claim received(result, @asked.other()) == [] and not has_trial(result)

  @held.map(held => Event.released(@asked.other(), held.post, held.sent_at))
}
