const hedge = `{"name": "hedge", "phrases": ["sort of"], "questions": ["{phrase}?", "how so?"]}`

fn with_conditions(conditions: Str) -> Study {
  json.decode_strict<Study>(`{"consent": ["Read me."], "conditions": [` + conditions + "]}")
}

test "a condition's questions take turns, and can quote the phrase" {
  condition = with_conditions(hedge).conditions[0]
  expect [0, 1, 2].map(n => condition.question_about("sort of", n))
    == ["sort of?", "how so?", "sort of?"]
}

test "a study that couldn't be run is refused" {
  conditions = each(
    "",
    "{hedge}, {hedge}",
    hedge.replace(`["sort of"]`, "[]"),
    hedge.replace("sort of", " "),
    hedge.replace("sort of", "a".repeat(2_000)),
    hedge.replace(`["{phrase}?", "how so?"]`, "[]"),
    hedge.replace(`{phrase}`, `{phrse}`),
    hedge.replace("how so?", `how\nso?`),
  )
  expect with_conditions(conditions) fails json.Error { .. }
}
