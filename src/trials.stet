// Reads a conversation's trials out of its record. A trial's entries are those from its own to the
// conversation's next trial.
part of state

// How far a conversation had got at one moment. Entries never change, so with this it can be read
// later just as it was then. The end of an exchange may leave no entry, hence `is_asking`.
pub data Mark { id: ConversationId, entries: Int, is_asking: Bool }

pub fn State.mark(self, id: ConversationId) -> Mark {
  Mark { id, entries: @entry_count(id), is_asking: @conversation(id).phase is :asking(_) }
}

pub fn State.marks(self) -> List<Mark> { @conversations.all().keys().map(id => @mark(id)) }

pub type Outcome = control | open | answered | unanswered

// `answers` has entry numbers and not lines, since one answer can fill a whole record.
pub data Trial {
  seat: Seat,
  number: Int,
  at: Moment,
  choice: Choice,
  outcome: Outcome,
  trigger: Entry,
  question: Line?,
  latency: Duration?,
  answers: List<Int>,
  held_lines: Int,
  next: Entry?,
}

pub fn State.trial_numbers(self, mark: Mark) -> List<Int> {
  numbers_between(0, mark.entries).filter(number => {
    @entry(mark.id, number).event is :question(_, _, _) | :control(_, _)
  })
}

// `number` is one of `trial_numbers(mark)`.
pub fn State.trial(self, mark: Mark, number: Int) -> Trial {
  start = @entry(mark.id, number)
  :question(side, _, choice) | :control(side, choice) = start.event else panic("that's no trial")

  var answers = List<Int>(), held_lines = 0, is_latest = true
  var next: Entry? = none
  for previous in number..mark.entries {
    entry = @entry(mark.id, previous + 1)
    match entry.event {
      :question(_, _, _) | :control(_, _) => {
        is_latest = false
        break
      }
      :answer(_, _) => answers.push(previous + 1)
      :held(_, _) => held_lines += 1
      :said(speaker, _) => if speaker == side and next is none { next = entry }
      :acknowledgement(_, _) | :released(_, _, _) | :ended => {}
    }
  }

  outcome: Outcome = if start.event is :control(_, _) {
    :control
  } else if is_latest and mark.is_asking {
    :open
  } else if answers.is_empty() {
    :unanswered
  } else {
    :answered
  }

  Trial {
    seat: Seat { conversation: mark.id, side },
    number,
    at: start.at,
    choice,
    outcome,
    trigger: @entry(mark.id, number - 1),
    question: start.event.seen_by(side),
    latency: answers.first().map(first => @entry(mark.id, first).at - start.at),
    answers,
    held_lines,
    next,
  }
}

pub fn State.answer_line(self, trial: Trial, index: Size) -> Entry {
  @entry(trial.seat.conversation, trial.answers[index])
}
