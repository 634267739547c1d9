{
  "consent": [
    "This study looks at how people explain themselves in a text chat.",
    "The relay may send you questions that seem to come from your partner, and may ask them questions in your name.",
    "It may hide replies and delay messages. The researcher keeps the whole conversation.",
    "You can stop at any time. At the end, you will both see everything that was changed."
  ],
  "conditions": [
    {
      "name": "hedge",
      "phrases": ["sort of", "kind of", "more or less"],
      "questions": ["{phrase}?", "what do you mean, {phrase}?"]
    },
    {
      "name": "vague reference",
      "phrases": ["the thing", "that one", "the other one", "that bit"],
      "questions": ["{phrase}?", "sorry, which?"]
    }
  ],
  "max_lead": 1,
  "acknowledgement": "oh ok",
  "pace": {
    "min_lull_ms": 3000,
    "max_lull_ms": 10000,
    "answer_pause_ms": 10000,
    "max_hold_ms": 45000,
    "min_gap_ms": 60000,
    "min_gap_messages": 4
  }
}
