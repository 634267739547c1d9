// The rules of one conversation. Each step returns the events that it caused, and uses no port.
import server/store
import ./balance { Tally }
import ./events { Event, Side }
import ./message { Message }
import ./study { Pace, Study }

// An exchange ends early once this many messages are held, since each step saves all of them.
const max_held = 100

// The latest message, which a question may be about if a lull follows.
pub data Cue { side: Side, text: Message, at: Moment }

pub data Held { text: Message, sent_at: Moment }

// An exchange begins with an inserted question. While it lasts, whatever the asked volunteer sends
// is their answer, and whatever the other one sends is held.
pub data Exchange { asked: Side, last_answer_at: Moment? = none, held: List<Held> = [] }

pub type Phase = talking(Cue?) | asking(Exchange) | over

pub type Conversation {
  pub readonly pace: Pace,
  pub readonly phase: Phase = :talking(none),
  pub readonly last_question_at: Moment? = none,
  pub readonly messages_since_question: Size = 0,  // those that were passed straight on
  used: Map<Size, Size> = Map(),                   // how many questions each condition has had here
}

pub Conversation is store.Row

pub fn Conversation.new(pace: Pace) -> Conversation { Conversation { pace } }

// ## What the volunteers do

// This doesn't ask whether an exchange is overdue. Until `advance` ends it, the asked volunteer has
// seen nothing since the question, so what they send is still an answer.
pub fn Conversation.say(edit self, side: Side, text: Message, now: Moment) -> List<Event> {
  match edit @phase {
    :talking(cue) => {
      cue = Cue { side, text, at: now }
      @messages_since_question += 1
      [:said(side, text)]
    }
    :asking(exchange) => if side == exchange.asked {
      exchange.last_answer_at = now
      [:answer(side, text)]
    } else {
      exchange.held.push(Held { text, sent_at: now })
      [:held(side, text)]
    }
    :over => []
  }
}

pub fn Conversation.end(edit self) -> List<Event> {
  match replace(edit @phase, :over) {
    :talking(_) => [:ended]
    :asking(exchange) => exchange.releases() + [:ended]
    :over => []
  }
}

// ## What the relay does

// Returns when `advance` will next have something to do, unless someone speaks first.
pub fn Conversation.due(self) -> Moment? {
  match @phase {
    :talking(cue) => @earliest_question(try cue)
    :asking(exchange) => exchange.ends_at(@pace)
    :over => none
  }
}

fn Conversation.earliest_question(self, cue: Cue) -> Moment? {
  lull_reached = cue.at + @pace.min_lull
  last = @last_question_at else return lull_reached
  if @messages_since_question < @pace.min_gap_messages { return none }
  max(lull_reached, last + @pace.min_gap)
}

// An exchange ends when the answer is finished, or when a message has been held for as long as it
// may. So a question stays open while nobody is waiting, and a slow answer is still captured.
fn Exchange.ends_at(self, pace: Pace) -> Moment? {
  answer_finished = @last_answer_at.map(at => at + pace.answer_pause)
  oldest = @held.first() else return answer_finished
  if @held.size >= max_held { return oldest.sent_at }
  hold_expires = oldest.sent_at + pace.max_hold
  min(hold_expires, answer_finished else hold_expires)
}

// Asks a question or ends an exchange, if one of those is due. `lot` is a random number.
pub fn Conversation.advance(
  edit self,
  study: Study,
  edit tally: Tally,
  now: Moment,
  lot: Size,
) -> List<Event> {
  require tally.counts.size == study.conditions.size

  due = @due() else return []
  if now < due { return [] }

  match replace(edit @phase, :talking(none)) {
    :talking(some(cue)) => @ask_about(cue, study, edit tally, now, lot)
    :asking(exchange) => exchange.acknowledgement(study) + exchange.releases()
    :talking(none) | :over => panic("nothing is due then")
  }
}

fn Conversation.ask_about(
  edit self,
  cue: Cue,
  study: Study,
  edit tally: Tally,
  now: Moment,
  lot: Size,
) -> List<Event> {
  require tally.counts.size == study.conditions.size

  if now - cue.at > @pace.max_lull { return [] }
  choice = balance.choose(study.conditions, tally, @used, cue.text, lot) else return []
  times_used = @used.get(choice.condition) else 0
  question = study.conditions[choice.condition].question_about(choice.phrase, times_used)

  tally.add(choice.condition)
  @used[choice.condition] = times_used + 1
  @last_question_at = now
  @messages_since_question = 0
  @phase = :asking(Exchange { asked: cue.side })
  [:question(cue.side, question, choice)]
}

// Without this, the partner would seem to ignore an answer that they had asked for.
fn Exchange.acknowledgement(self, study: Study) -> List<Event> {
  if @last_answer_at is none { return [] }
  [:acknowledgement(@asked, study.acknowledgement else return [])]
}

fn Exchange.releases(self) -> List<Event> {
  @held.map(held => Event.released(@asked.other(), held.text, held.sent_at))
}
