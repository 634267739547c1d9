// What a conversation's whole record has to look like, and the proof that each step keeps it so.
// None of this runs. validity.stet applies it to the saved data.
import ./conversation { Conversation, has_question, is_good_time }
import ./events { Entry, Event }
import ./study { Pace, Study }

// ## The rules of a record

spec fn is_question(entry: Entry) -> Bool { entry.event is :question(_, _, _) }
spec fn count_said(record: [Entry]) -> Int { record.count(entry => entry.event is :said(_, _)) }

// **Spacing.** Any two questions are at least the study's time and number of messages apart.
spec fn keeps_spacing(record: [Entry], pace: Pace) -> Bool {
  every later in 0..record.size {
    every earlier in 0..later {
      if is_question(record[earlier]) and is_question(record[later]) {
        record[later].at - record[earlier].at >= pace.min_gap
          and count_said(record[..later]) - count_said(record[..earlier]) >= pace.min_gap_messages
      }
    }
  }
}

// The conversation takes no question to be longer ago than it was.
spec fn remembers_questions(chat: Conversation, record: [Entry]) -> Bool {
  every i in 0..record.size {
    if is_question(record[i]) {
      chat.last_question_at is some(last)
        and record[i].at <= last
        and chat.messages_since_question <= count_said(record) - count_said(record[..i])
    }
  }
}

pub spec fn is_sound(chat: Conversation, record: [Entry], study: Study) -> Bool {
  opaque
  chat.pace == study.pace
    and keeps_spacing(record, study.pace)
    and remembers_questions(chat, record)
}

// ## Steps

pub spec fn stamped(events: [Event], now: Moment) -> [Entry] {
  events.map(event => Entry { at: now, event })
}

// What `say`, `end` and `advance` have in common.
pub spec fn is_step(
  before: Conversation,
  after: Conversation,
  events: [Event],
  now: Moment,
) -> Bool {
  after.pace == before.pace
    and if has_question(events) {
      events.size == 1
        and before.phase is :talking(some(cue))
        and is_good_time(before, cue, now)
        and after.last_question_at == now
        and after.messages_since_question == 0
    } else {
      after.last_question_at == before.last_question_at
        and after.messages_since_question
          == before.messages_since_question + events.count(event => event is :said(_, _))
    }
}

pub proof fn step_keeps_sound(
  before: Conversation,
  after: Conversation,
  record: [Entry],
  events: [Event],
  study: Study,
  now: Moment,
) {
  require is_sound(before, record, study), is_step(before, after, events, now)

  claim is_sound(after, record + stamped(events, now), study)
}
