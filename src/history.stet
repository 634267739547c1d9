// What a conversation's whole record has to look like, and the proof that each step keeps it so.
// None of this runs. state/validity.stet applies it to the saved data.
import ./conversation { Conversation, Cue, has_trial, is_finished, is_good_time, owed, received }
import ./balance { Choice }
import ./events { Entry, Event, Side }
import ./phrases { has_phrase, words }
import ./post { Post }
import ./study { Pace, Study }

// ## The rules of a record

spec fn count_said(record: [Entry]) -> Int { record.count(entry => entry.event is :said(_, _)) }

// **Spacing.** Any two trials are at least the study's time and number of messages apart.
spec fn keeps_spacing(record: [Entry], pace: Pace) -> Bool {
  every later in 0..record.size {
    every earlier in 0..later {
      if record[earlier].event.is_trial() and record[later].event.is_trial() {
        record[later].at - record[earlier].at >= pace.min_gap
          and count_said(record[..later]) - count_said(record[..earlier]) >= pace.min_gap_messages
      }
    }
  }
}

// **Eligibility.** Each trial comes in a lull, straight after a message from the volunteer that
// it goes to. That the message has the phrase is left to `is_step`, since a rule of the store can't
// call a search that isn't proved to return.
spec fn asks_in_lulls(record: [Entry], study: Study) -> Bool {
  every i in 0..record.size {
    if record[i].event is :question(side, _, choice) | :control(side, choice) {
      i > 0
        and record[i - 1].event is :said(speaker, _)
        and speaker == side
        and is_in_study(choice, study)
        and study.pace.min_lull <= record[i].at - record[i - 1].at <= study.pace.max_lull
    }
  }
}

spec fn is_in_study(choice: Choice, study: Study) -> Bool {
  choice.condition < study.conditions.size
    and study.conditions[choice.condition].phrases.has(choice.phrase)
}

// The volunteer whose exchange an event opens or carries on.
spec fn asked_in(event: Event) -> Side? {
  match event {
    :question(side, _, _) | :answer(side, _) => side
    :held(side, _) => side.other()
    else => none
  }
}

// **Exchanges.** A message is hidden or held only in an unbroken run of such messages after a
// question, which went to the one whose lines are hidden. So that never happens after a control.
spec fn hides_only_after_questions(record: [Entry]) -> Bool {
  every i in 0..record.size {
    if record[i].event is :answer(_, _) | :held(_, _) {
      i > 0 and asked_in(record[i - 1].event) == asked_in(record[i].event)
    }
  }
}

// **Delivery.** What a volunteer has been passed, and then what's held for them, is exactly what
// their partner wrote outside of answers. Nothing is held once the conversation is over.
spec fn delivers_all(chat: Conversation, record: [Entry]) -> Bool {
  events = record.map(entry => entry.event)
  every viewer: Side {
    received(events, viewer) + owed(chat, viewer) == written_to(events, viewer)
  }
}

spec fn written_to(events: [Event], viewer: Side) -> [Post] {
  claim if (every event in events { event is not :said(_, _) | :held(_, _) }) { result == [] }

  events.filter_map(event => message_to(event, viewer))
}

spec fn message_to(event: Event, viewer: Side) -> Post? {
  if event is :said(side, post) | :held(side, post) and side != viewer { post } else { none }
}

// ## How a conversation matches its record

// The conversation takes no trial to be longer ago than it was.
spec fn remembers_trials(chat: Conversation, record: [Entry]) -> Bool {
  every i in 0..record.size {
    if record[i].event.is_trial() {
      chat.last_trial_at is some(last)
        and record[i].at <= last
        and chat.messages_since_trial <= count_said(record) - count_said(record[..i])
    }
  }
}

spec fn is_cue_of(cue: Cue, event: Event) -> Bool {
  event is :said(side, post) and side == cue.side and post.text == cue.text
}

spec fn remembers_cue(chat: Conversation, record: [Entry]) -> Bool {
  if chat.phase is :talking(some(cue)) {
    record.last() is some(last) and last.at == cue.at and is_cue_of(cue, last.event)
  } else {
    true
  }
}

spec fn remembers_exchange(chat: Conversation, record: [Entry]) -> Bool {
  if chat.phase is :asking(exchange) {
    record.last() is some(last) and asked_in(last.event) == exchange.asked
  } else {
    true
  }
}

pub spec fn is_sound(chat: Conversation, record: [Entry], study: Study) -> Bool {
  opaque
  keeps_spacing(record, study.pace)
    and asks_in_lulls(record, study)
    and hides_only_after_questions(record)
    and delivers_all(chat, record)
    and chat.pace == study.pace
    and remembers_trials(chat, record)
    and remembers_cue(chat, record)
    and remembers_exchange(chat, record)
}

// ## Steps

pub spec fn stamped(events: [Event], now: Moment) -> [Entry] {
  events.map(event => Entry { at: now, event })
}

// What `say`, `end` and `advance` have in common.
pub spec fn is_step(
  before: Conversation,
  after: Conversation,
  events: [Event],
  study: Study,
  now: Moment,
) -> Bool {
  asks_fairly = if has_trial(events) {
    events.size == 1
      and events[0] is :question(side, _, choice) | :control(side, choice)
      and before.phase is :talking(some(cue))
      and side == cue.side
      and is_in_study(choice, study)
      and has_phrase(words(cue.text), choice.phrase)
      and is_good_time(before, cue, now)
      and after.last_trial_at == now
      and after.messages_since_trial == 0
  } else {
    after.last_trial_at == before.last_trial_at
      and after.messages_since_trial
        == before.messages_since_trial + events.count(event => event is :said(_, _))
  }

  has_latest_cue = if after.phase is :talking(some(cue)) {
    (events == [] and after.phase == before.phase)
      or (events.size == 1 and is_cue_of(cue, events[0]) and cue.at == now)
  } else {
    true
  }

  has_latest_exchange = if after.phase is :asking(exchange) {
    (events == [] and before.phase is :asking(_))
      or (events.size == 1 and asked_in(events[0]) == exchange.asked)
  } else {
    every event in events { event is not :answer(_, _) | :held(_, _) }
  }

  loses_nothing = every viewer: Side {
    received(events, viewer) + owed(after, viewer)
      == owed(before, viewer) + written_to(events, viewer)
  }

  after.pace == before.pace
    and asks_fairly
    and has_latest_cue
    and has_latest_exchange
    and loses_nothing
    and keeps_exchange(before, after, events, now)
}

// An exchange lasts until it's finished or the conversation ends, and nothing is passed straight on
// in the meantime. Only the end of one that was answered is acknowledged.
spec fn keeps_exchange(
  before: Conversation,
  after: Conversation,
  events: [Event],
  now: Moment,
) -> Bool {
  :asking(exchange) = before.phase else return every event in events {
    event is not :acknowledgement(_, _) | :answer(_, _) | :held(_, _)
  }

  has_ended = after.phase is :talking(_) and is_finished(exchange, before.pace, none, now)
  is_open = after.phase is :asking(still) and still.asked == exchange.asked
  (is_open or has_ended or after.phase is :over) and every event in events {
    match event {
      :said(_, _) | :control(_, _) => false
      :acknowledgement(side, _) =>
        has_ended and side == exchange.asked and exchange.last_answer_at is not none
      :answer(side, _) => side == exchange.asked
      :held(side, _) => side != exchange.asked
      :question(_, _, _) | :released(_, _, _) | :ended => true
    }
  }
}

pub proof fn step_keeps_sound(
  before: Conversation,
  after: Conversation,
  record: [Entry],
  events: [Event],
  study: Study,
  now: Moment,
) {
  require is_sound(before, record, study), is_step(before, after, events, study, now)

  claim is_sound(after, record + stamped(events, now), study)

  past = record.map(entry => entry.event)
  prove (record + stamped(events, now)).map(entry => entry.event) == past + events
  prove every viewer: Side {
    received(past + events, viewer) == received(past, viewer) + received(events, viewer)
      and written_to(past + events, viewer) == written_to(past, viewer) + written_to(events, viewer)
  }

  prove delivers_all(before, record)
  prove delivers_all(after, record + stamped(events, now))
}
