import ./balance { Choice }
import ./study { Condition }

const design = Study {
  consent: ["Read me."],
  conditions: [Condition { name: "hedge", phrases: ["sort of"], questions: ["\{phrase}?"] }],
  acknowledgement: "ok",
  pace: Pace {
    min_lull: 2s,
    max_lull: 5s,
    answer_pause: 3s,
    max_hold: 10s,
    min_gap: 20s,
    min_gap_messages: 2,
  },
}

const question_to_a = Event.question(:a, "sort of?", Choice { condition: 0, phrase: "sort of" })

fn at(seconds: Int) -> Moment { Moment.from_seconds(seconds) }

const all_along = Situation {
  uptime: Uptime { resumed_at: at(0), pulse_at: at(1_000_000) },
  a_connected_since: at(0),
  b_connected_since: at(0),
  lot: 0,
}

fn Conversation.advance_to(edit self, seconds: Int) -> List<Event> {
  var tally = Tally(1, 1)
  @advance(design, edit tally, all_along, at(seconds))
}

// Volunteer a was asked a question at 2 s.
fn after_question() -> Conversation {
  var chat = Conversation(design.pace)
  _ = chat.say(:a, Post("it's sort of blue"), at(0))
  expect chat.advance_to(1) == []
  expect chat.advance_to(2) == [question_to_a]
  chat
}

test "a question is only about the latest message" {
  var chat = Conversation(design.pace)
  _ = chat.say(:a, Post("it's sort of blue"), at(0))
  _ = chat.say(each(Side.all), Post("no, green"), at(1))
  expect chat.advance_to(2) == [] and chat.advance_to(3) == []
  expect chat.due() is none
}

test "a phrase is let go once the lull has lasted too long" {
  var chat = Conversation(design.pace)
  _ = chat.say(:a, Post("sort of"), at(0))
  seconds = each(5, 6)
  expect chat.advance_to(seconds) == if seconds == 5 { [question_to_a] } else { [] }
  expect chat.due() is none
}

test "an answer may take several lines, and crossing messages follow it in order" {
  var chat = after_question()
  expect chat.say(:b, Post("one"), at(3)) == [:held(:b, Post("one"))]
  expect chat.say(:a, Post("well"), at(4)) == [:answer(:a, Post("well"))]
  expect chat.say(:b, Post("two"), at(5)) == [:held(:b, Post("two"))]
  expect chat.say(:a, Post("teal"), at(6)) == [:answer(:a, Post("teal"))]
  expect chat.advance_to(8) == []
  expect chat.advance_to(9) == [
    :acknowledgement(:a, "ok"),
    :released(:b, Post("one"), at(3)),
    :released(:b, Post("two"), at(5)),
  ]
  expect chat.say(:a, Post("three"), at(10)) == [:said(:a, Post("three"))]
}

test "an unanswered question stays open until it has kept the partner waiting" {
  var chat = after_question()
  expect chat.due() is none
  _ = chat.say(:b, Post("hello?"), at(100))
  expect chat.advance_to(109) == []
  expect chat.advance_to(110) == [:released(:b, Post("hello?"), at(100))]
}

test "an endless answer doesn't keep the partner's message held" {
  var chat = after_question()
  _ = chat.say(:b, Post("hello?"), at(3))
  for seconds in 4..13 { _ = chat.say(:a, Post("and"), at(seconds)) }
  expect chat.due() == at(13)
}

test "a flood of crossing messages ends the exchange early" {
  var chat = after_question()
  for _ in 0..99 { _ = chat.say(:b, Post("hey"), at(3)) }
  expect chat.advance_to(3) == []
  _ = chat.say(:b, Post("hey"), at(3))
  expect chat.advance_to(3).size == 100
}

test "a flood ends the exchange even if the clock has been set back" {
  var chat = after_question()
  _ = chat.say(:b, Post("hey"), at(3_600))
  for _ in 0..99 { _ = chat.say(:b, Post("hey"), at(3)) }
  expect chat.advance_to(3).size == 100
}

test "the next question needs both enough time and enough messages" {
  var chat = after_question()
  _ = chat.say(:a, Post("teal"), at(3))
  _ = chat.advance_to(6)
  _ = chat.say(:a, Post("sort of"), at(17))
  expect chat.due() is none
  _ = chat.say(:a, Post("sort of"), at(18))
  expect chat.advance_to(21) == []
  expect chat.advance_to(22) == [question_to_a]
}

test "a question that waits for the gap needs its volunteer only from the end of the gap" {
  var chat = after_question(), tally = Tally(1, 1)
  _ = chat.say(:a, Post("teal"), at(3))
  _ = chat.advance_to(6)
  for _ in 0..2 { _ = chat.say(:a, Post("sort of"), at(18)) }
  arrived = each(21, 22, 23)
  returned = Situation { ..all_along, a_connected_since: at(arrived) }
  expect chat.advance(design, edit tally, returned, at(23))
    == if arrived <= 22 { [question_to_a] } else { [] }
  expect chat.due() is none
}

test "ending in the middle of an exchange delivers what was held" {
  var chat = after_question()
  _ = chat.say(:b, Post("bye"), at(3))
  expect chat.end() == [:released(:b, Post("bye"), at(3)), :ended]
  expect chat.end() == [] and chat.say(:a, Post("wait"), at(4)) == [] and chat.due() is none
}

// Volunteer a says each of these, and answers its question. Returns the questions. The tally is
// always level, as if other conversations had caught up, and a tie goes to the first condition.
fn questions_about(texts: [Message]) -> List<Message> {
  study = Study {
    ..design,
    conditions: [
      Condition { name: "hedge", phrases: ["sort of"], questions: ["\{phrase}?", "how so?"] },
      Condition { name: "vague", phrases: ["thing"], questions: ["which?", "what \{phrase}?"] },
    ],
  }

  var chat = Conversation(study.pace), questions = List<Message>()
  for i, text in texts {
    var tally = Tally(2, 1)
    for line in ["well", text] { _ = chat.say(:a, Post(line), at(60 * i)) }
    for event in chat.advance(study, edit tally, all_along, at(60 * i + 2)) {
      if event is :question(_, question, _) { questions.push(question) }
    }

    _ = chat.say(:a, Post("teal"), at(60 * i + 3))
    _ = chat.advance(study, edit tally, all_along, at(60 * i + 6))
  }

  questions
}

test "each condition's questions take turns within a conversation" {
  expect questions_about(["sort of", "thing", "sort of", "sort of", "thing"])
    == ["sort of?", "which?", "how so?", "sort of?", "what thing?"]
}

test "a conversation gets the condition that it has had least" {
  expect questions_about(["sort of", "sort of a thing", "sort of a thing"])
    == ["sort of?", "which?", "how so?"]
}
