// The studies that we publish, in study.json and README.md.
import json
import server/scenarios { wait }
import ../study { Condition, Study }
import ./helpers/people { pair }
import ./helpers/relay { receive, send, with_study_text }
import ./helpers/tables { events_of, trials }

with scenarios

const sample_file: [u8] = embed "../../study.json"

fn with_sample(scenario: fn()) { with_study_text(sample_file.utf8_lossy(), scenario) }

test "the sample study doesn't ask about \"I guess\"" {
  with_sample(() => {
    _ = pair("ann", "bo")
    _ = send("ann", "I guess it's blue")
    wait(4s)
    expect events_of(1) == "said"
  })
}

test "the sample study hides an answer whose second line takes 7 s to type" {
  with_sample(() => {
    _ = pair("ann", "bo")
    _ = send("ann", "sort of blue")
    wait(3s)
    expect send("ann", "I mean") == "partner: sort of?\nyou: I mean\n"
    wait(7s)
    _ = send("ann", "more like teal")
    expect receive("bo") == "partner: sort of blue\n"
    expect trials()[0].contains(",2,\"you: I mean\tyou: more like teal\",")
  })
}

const readme: [u8] = embed "../../README.md"

// The sample, and the example in README.md.
fn published_studies() -> List<Study> {
  text = readme.utf8_lossy()
  rest = text.cut_text("\n    \{\n").1 else panic("README.md has no example")
  files = [sample_file.utf8_lossy(), "\{{rest.cut_text("\n    }\n").0}}"]
  files.map(file => json.decode_strict<Study>(file))
}

type TypingTime = Int where 0 <= it <= 9_800
type TypingTimes = List<TypingTime> where 1 <= it.size <= 4

test "a published study hides every line of an answer that takes under 10 s to type" (
  times: TypingTimes,
) {
  for study in published_studies() {
    // With no control, the first phrase is sure to be asked about.
    conditions = study.conditions.map(it => {
      if it.control { Condition { ..it, questions: [`{phrase}?`], control: false } } else { it }
    })

    with_study_text(json.encode(Study { ..study, conditions }), () => {
      _ = pair("ann", "bo")
      _ = send("ann", "sort of blue")
      wait(3s)
      expect send("ann", "I mean") == "partner: sort of?\nyou: I mean\n"
      for ms in times {
        wait(Duration.from_ms(ms))
        expect send("ann", "teal") == "you: teal\n"
      }

      expect receive("bo") == "partner: sort of blue\n"
    })
  }
}

// Sent back in the partner's name, these words would be about the wrong person.
const personal_words = ["i", "i'm", "i'd", "me", "my", "you", "you're", "your"]

test "no phrase of a published study speaks of either volunteer" {
  for study in published_studies() {
    for phrase in study.conditions.flat_map(it => it.phrases) {
      for word in phrase.lower_ascii().words() { expect not personal_words.has(word) }
    }
  }
}
