const hedge = `{"name": "hedge", "phrases": ["sort of"], "questions": ["{phrase}?", "how so?"]}`

const pace = `{"min_lull_ms": 1, "max_lull_ms": 2, "answer_pause_ms": 3, "max_hold_ms": 4,`
  + `"min_gap_ms": 5, "min_gap_messages": 6}`

fn with_conditions(conditions: Str) -> Study {
  json.decode_strict<Study>(
    `{"consent": ["Read me."], "conditions": [` + conditions + `], "pace": ` + pace + "}"
  )
}

test "a condition's questions take turns, and can quote the phrase" {
  condition = with_conditions(hedge).conditions[0]
  expect [0, 1, 2].map(n => condition.question_about("sort of", n))
    == ["sort of?", "how so?", "sort of?"]
}

test "a study that couldn't be run is refused" {
  conditions = each(
    "",
    "{hedge}, {hedge}",
    hedge.replace(`["sort of"]`, "[]"),
    hedge.replace("sort of", " "),
    hedge.replace("sort of", "a".repeat(2_000)),
    hedge.replace(`["{phrase}?", "how so?"]`, "[]"),
    hedge.replace(`{phrase}`, `{phrse}`),
    hedge.replace("how so?", `how\nso?`),
  )
  expect with_conditions(conditions) fails json.Error { .. }
}

test "a condition is a control exactly if it says so, and then has no questions" {
  control = each("", `, "control": false`, `, "control": true`)
  questions = each("", `, "questions": []`, `, "questions": ["why?"]`)
  condition = `{"name": "quiet", "phrases": ["maybe"]` + control + questions + "}"
  if control.contains("true") != questions.contains("why?") {
    expect with_conditions(condition).conditions[0].control == control.contains("true")
  } else {
    expect with_conditions(condition) fails json.Error { .. }
  }
}

test "a pace can't be negative, or leave no time to ask" {
  expect json.decode_strict<Pace>(pace).min_gap == 5ms
  (good, bad) = each(("1", "-1"), ("2", "1"), ("3", "-3"), ("4", "-4"), ("5", "-5"), ("6", "-6"))
  expect json.decode_strict<Pace>(pace.replace(good, bad)) fails json.Error { .. }
}
