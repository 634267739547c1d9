// The researcher's design, as she writes it in the study file. A saved study has to keep these
// types' rules too, so a new rule goes in startup.stet, which spares one that's already under way.
import json { Json }
import time { Milliseconds }
import ./message { Message }

pub type Lead = Int where it >= 1

// A kind of phrase, and the questions to ask about it. In a question, {phrase} stands for the
// phrase that was found. A control only marks the moment at which a question would have come.
pub data Condition {
  name: Message,
  phrases: List<Message>,
  questions: List<Message> = [],
  control: Bool = false,
}
  where not phrases.is_empty(), "needs a phrase",
    control or not questions.is_empty(), "needs a question",
    not control or questions.is_empty(), "is a control, so it can't have a question",
    questions.all(question => phrases.all(phrase => fill(question, phrase) is not none)),
    "has a question that's too long with its phrase, or has braces around anything but `phrase`"

// When trials may come, and how long an exchange may take.
pub data Pace {
  min_lull: Milliseconds,      // the silence after a phrase before a trial
  max_lull: Milliseconds,      // the silence after which it's too late to ask
  answer_pause: Milliseconds,  // the silence that ends an answer
  max_hold: Milliseconds,      // the longest that a crossing message waits
  min_gap: Milliseconds,       // the time from one trial to the next
  min_gap_messages: Size,      // the messages from the end of one trial to the next
}
  where min_lull >= 0s and answer_pause >= 0s and max_hold >= 0s and min_gap >= 0s,
    "can't have a negative time",
    max_lull > min_lull, "needs max_lull_ms to be more than min_lull_ms"

pub Pace is Json {
  min_lull as "min_lull_ms"
  max_lull as "max_lull_ms"
  answer_pause as "answer_pause_ms"
  max_hold as "max_hold_ms"
  min_gap as "min_gap_ms"
}

pub data Study {
  consent: List<Message>,  // the lines that a volunteer reads before agreeing
  conditions: List<Condition>,
  max_lead: Lead = 1,                // how many more trials one condition may have had than another
  acknowledgement: Message? = none,  // sent in the partner's name after an answer
  pace: Pace,
}
  where not consent.is_empty(), "consent can't be empty",
    not conditions.is_empty(), "needs a condition",
    Set.of(conditions.map(it => it.name)).size == conditions.size,
    "two conditions have the same name"

pub Study is Json

// A misspelled placeholder would give the insertion away, so any other brace is refused.
fn fill(question: Str, phrase: Str) -> Message? {
  rest = question.replace("\{phrase}", "")
  if rest.has('{') or rest.has('}') { return none }
  Message.of(question.replace("\{phrase}", phrase))
}

// Words a question about one of this condition's phrases. The questions are used in turn, so that
// a volunteer doesn't keep getting the same one.
pub fn Condition.question_about(self, phrase: Message, times_used: Size) -> Message {
  proved require @phrases.has(phrase) and not @control

  fill(@questions[times_used % @questions.size], phrase)
    else panic("each pair was tried when the study was read")
}
