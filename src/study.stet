// The researcher's design, as she writes it in the study file.
import json { Json }
import ./message { Message }

pub type Lead = Int where it >= 1

// A kind of phrase, and the questions to ask about it. In a question, {phrase} stands for the
// phrase that was found.
pub data Condition { name: Message, phrases: List<Message>, questions: List<Message> }
  where not phrases.is_empty(), "needs a phrase",
    not questions.is_empty(), "needs a question",
    questions.all(question => phrases.all(phrase => fill(question, phrase) is not none)),
    "has a question that's too long with its phrase, or has braces around anything but `phrase`"

pub data Study {
  consent: List<Message>,  // the lines that a volunteer reads before agreeing
  conditions: List<Condition>,
  max_lead: Lead = 1,  // how many more questions one condition may have had than another
}
  where not consent.is_empty(), "consent can't be empty",
    not conditions.is_empty(), "needs a condition",
    Set.of(conditions.map(it => it.name)).size == conditions.size,
    "two conditions have the same name"

pub Study is Json

// A misspelled placeholder would give the insertion away, so any other brace is refused.
fn fill(question: Str, phrase: Str) -> Message? {
  rest = question.replace("\{phrase}", "")
  if rest.has('{') or rest.has('}') { return none }
  Message.of(question.replace("\{phrase}", phrase))
}

// Words a question about one of this condition's phrases. The questions are used in turn, so that
// a volunteer doesn't keep getting the same one.
pub fn Condition.question_about(self, phrase: Str, times_used: Size) -> Message {
  fill(@questions[times_used % @questions.size], phrase)
    else panic("each pair was tried when the study was read")
}
