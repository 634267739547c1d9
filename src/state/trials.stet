// Reads a conversation's trials out of its record. A trial's entries are those from its own to the
// conversation's next trial.
part of state

// How far a conversation had got at one moment. Entries never change, so with this it can be read
// later just as it was then. The end of an exchange may leave no entry, hence `is_asking`.
pub data Mark { id: ConversationId, entries: Int, is_asking: Bool }

pub fn State.mark(self, id: ConversationId) -> Mark {
  Mark { id, entries: @entry_count(id), is_asking: @conversation(id).phase is :asking(_) }
}

pub fn State.marks(self) -> List<Mark> { @conversations.all().keys().map(id => @mark(id)) }

pub type Outcome = control | open | answered | unanswered

// `answers` has entry numbers and not lines, since one answer can fill a whole record.
pub data Trial {
  seat: Seat,
  number: Int,
  at: Moment,
  choice: Choice,
  outcome: Outcome,
  trigger: Entry,
  question: Line?,
  latency: Duration?,
  answers: List<Int>,
  held_lines: Int,
  next: Entry?,
}

// ## Terms for the claims

spec fn State.event_at(self, mark: Mark, number: Int) -> Event {
  entry_at(@entries, mark.id, number).event
}

// These three look at the entries above `after` and up to `through`.
spec fn State.answers_in(self, mark: Mark, after: Int, through: Int) -> [Int] {
  range_list(after + 1, through + 1).filter(number => @event_at(mark, number) is :answer(_, _))
}

spec fn State.held_in(self, mark: Mark, after: Int, through: Int) -> Int {
  range_list(after + 1, through + 1).count(number => @event_at(mark, number) is :held(_, _))
}

spec fn State.first_said_in(self, mark: Mark, after: Int, through: Int, side: Side) -> Entry? {
  range_list(after + 1, through + 1)
    .map(number => entry_at(@entries, mark.id, number))
    .filter(entry => entry.event is :said(speaker, _) and speaker == side)
    .first()
}

// Whether `last` is the last entry before the next trial, or else the last that was marked.
spec fn State.is_last_of_trial(self, mark: Mark, number: Int, last: Int) -> Bool {
  number <= last <= mark.entries
    and (last == mark.entries or @event_at(mark, last + 1).is_trial())
    and every later in number + 1..last + 1 { not @event_at(mark, later).is_trial() }
}

// ## Reading

pub fn State.trial_numbers(self, mark: Mark) -> List<Int> {
  // **Every trial** is listed once and in order, and nothing else is.
  claim every number: Int {
    result.has(number) == (1 <= number <= mark.entries and @event_at(mark, number).is_trial())
  }

  claim every i in 1..result.size { result[i - 1] < result[i] }

  numbers_between(0, mark.entries).filter(number => {
    @entry(mark.id, number).event is :question(_, _, _) | :control(_, _)
  })
}

// `number` is one of `trial_numbers(mark)`.
pub fn State.trial(self, mark: Mark, number: Int) -> Trial {
  require 2 <= number <= mark.entries  // Its trigger comes before it.

  // It has its own entry's details, and the entry before that as its trigger.
  spec own = entry_at(@entries, mark.id, number)
  claim own.event is :question(side, _, choice) | :control(side, choice)
    and result.seat == (Seat { conversation: mark.id, side })
    and result.choice == choice
  claim result.number == number and result.at == own.at
  claim result.question == own.event.seen_by(result.seat.side)
  claim result.trigger == entry_at(@entries, mark.id, number - 1)

  // **Its lines** are all of those from there to the next trial, and no others.
  claim every last: Int {
    if @is_last_of_trial(mark, number, last) {
      result.answers == @answers_in(mark, number, last)
        and result.held_lines == @held_in(mark, number, last)
        and result.next == @first_said_in(mark, number, last, result.seat.side)
    }
  }

  claim result.latency
    == result.answers.first().map(first => entry_at(@entries, mark.id, first).at - own.at)

  // Only the latest trial can be open.
  spec is_open = mark.is_asking and @is_last_of_trial(mark, number, mark.entries)
  claim match result.outcome {
    :control => own.event is :control(_, _)
    :open => own.event is :question(_, _, _) and is_open
    :answered => own.event is :question(_, _, _) and not is_open and result.answers.size > 0
    :unanswered => own.event is :question(_, _, _) and not is_open and result.answers.size == 0
  }

  start = @entry(mark.id, number)
  :question(side, _, choice) | :control(side, choice) = start.event else panic("that's no trial")

  var answers = List<Int>(), held_lines = 0, last = number
  var next: Entry? = none
  while last < mark.entries {
    invariant number <= last <= mark.entries
    invariant every later in number + 1..last + 1 { not @event_at(mark, later).is_trial() }
    invariant answers == @answers_in(mark, number, last)
    invariant held_lines == @held_in(mark, number, last)
    invariant next == @first_said_in(mark, number, last, side)

    entry = @entry(mark.id, last + 1)
    match entry.event {
      :question(_, _, _) | :control(_, _) => break
      :answer(_, _) => answers.push(last + 1)
      :held(_, _) => held_lines += 1
      :said(speaker, _) => if speaker == side and next is none { next = entry }
      :acknowledgement(_, _) | :released(_, _, _) | :ended => {}
    }

    prove range_list(number + 1, last + 2) == range_list(number + 1, last + 1) + [last + 1]
    last += 1
  }

  prove @is_last_of_trial(mark, number, last)
  prove every other: Int {
    if @is_last_of_trial(mark, number, other) { other == last }
  }

  outcome: Outcome = if start.event is :control(_, _) {
    :control
  } else if last == mark.entries and mark.is_asking {
    :open
  } else if answers.is_empty() {
    :unanswered
  } else {
    :answered
  }

  Trial {
    seat: Seat { conversation: mark.id, side },
    number,
    at: start.at,
    choice,
    outcome,
    trigger: @entry(mark.id, number - 1),
    question: start.event.seen_by(side),
    latency: answers.first().map(first => @entry(mark.id, first).at - start.at),
    answers,
    held_lines,
    next,
  }
}

pub fn State.answer_line(self, trial: Trial, index: Size) -> Entry {
  @entry(trial.seat.conversation, trial.answers[index])
}
