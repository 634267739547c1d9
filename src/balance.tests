const conditions: List<Condition> = [
  Condition { name: "hedge", phrases: ["sort of", "maybe"], questions: ["why?"] },
  Condition { name: "vague", phrases: ["thing"], questions: ["which?"] },
]

fn tally_after(asked: [Size], max_lead: Lead) -> Tally {
  var tally = Tally(2, max_lead)
  for condition in asked {
    if tally.has_room_for(condition) { tally.add(condition) }
  }

  tally
}

test "only a message with a phrase gets a condition" {
  expect choose(conditions, Tally(2, 1), Map(), "hello", 0) is none
  expect choose(conditions, Tally(2, 1), Map(), "Maybe so", 0)
    == Choice { condition: 0, phrase: "maybe" }
}

test "the first listed phrase that fits is the one that's quoted" {
  text = each("maybe sort of", "sort of maybe")
  expect choose(conditions, Tally(2, 1), Map(), text, 0)?.phrase == "sort of"
}

test "a condition that's as far ahead as it may be waits for the others" {
  expect choose(conditions, tally_after([0], 1), Map(), "maybe", 0) is none
  expect choose(conditions, tally_after([0, 1], 1), Map(), "maybe", 0) is not none
  expect choose(conditions, tally_after([0], 2), Map(), "maybe", 0) is not none
  expect choose(conditions, tally_after([0, 0], 2), Map(), "maybe", 0) is none
}

test "the study's least used condition is preferred, and then the conversation's" (lot: Size) {
  used_here: Map<Size, Size> = Map.of_pairs([(1, 1)])
  expect choose(conditions, tally_after([0], 5), used_here, "maybe a thing", lot)?.condition == 1
  expect choose(conditions, Tally(2, 5), used_here, "maybe a thing", lot)?.condition == 0
}

test "a tie is settled by lot" {
  lot = each(0, 1)
  expect choose(conditions, Tally(2, 1), Map(), "maybe a thing", lot)?.condition == lot
}
