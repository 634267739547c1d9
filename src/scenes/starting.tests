// Which studies the relay starts with. What a study file may hold is in ../study.tests.
import server/scenarios { checkpoint, wait }
import ./helpers/people { invite, pair, say_and_pause }
import ./helpers/relay { receive, restarts_with, send, with_study }
import ./helpers/studies {
  brisk, brisk_with_control, brisk_with_long_lull, ConditionFile, hedge, quiet, slow, StudyFile,
}

with scenarios

test "a control needs phrases and no questions, and any other condition needs questions" {
  (conditions, is_accepted): (List<ConditionFile>, Bool) = each(
    ([hedge, ConditionFile { ..quiet, questions: ["why?"] }], false),
    ([hedge, ConditionFile { ..quiet, phrases: [] }], false),
    ([ConditionFile { ..hedge, questions: none }, quiet], false),
    ([hedge, ConditionFile { ..quiet, questions: [] }], true),
    ([quiet], true),
  )
  with_study(brisk_with_control, () => {
    expect restarts_with(StudyFile { ..brisk, conditions }) == is_accepted
  })
}

// ## A different study

test "the study can be replaced only until someone is invited" {
  with_study(slow, () => {
    expect restarts_with(StudyFile { ..slow, consent: ["Messages are never altered."] })
    expect send("lena", "invite").starts_with("OK 1 ")

    since = checkpoint()
    expect not restarts_with(slow)
    expect since.was_logged("belongs to a different study")
  })
}

test "once someone is invited, a condition can't be made a control" {
  with_study(brisk_with_control, () => {
    _ = invite()
    spelled_out = ConditionFile { ..hedge, control: false }
    expect restarts_with(StudyFile { ..brisk, conditions: [spelled_out, quiet] })
    since = checkpoint()
    as_control = ConditionFile { ..hedge, questions: none, control: true }
    expect not restarts_with(StudyFile { ..brisk, conditions: [as_control, quiet] })
    expect since.was_logged("belongs to a different study")
  })
}

test "which error a study gets depends on whether anyone has been invited" {
  errors = ["max_lull_ms", "acknowledgement", "the data folder belongs to a different study"]
  (is_invited, acknowledgement, wanted): (Bool, Text, Str) =
    each((false, "ok }", errors[0]), (true, "ok }", errors[1]), (true, "oh ok", errors[2]))
  with_study(brisk_with_long_lull, () => {
    if is_invited { _ = invite() }
    since = checkpoint()
    expect not restarts_with(StudyFile {
      ..brisk_with_long_lull,
      max_lull_ms: 501,
      acknowledgement,
    })

    expect errors.filter(error => since.was_logged(error)) == [wanted]
  })
}

// ## The lulls

test "a study is refused if the timer would miss its lulls" {
  with_study(slow, () => {
    since = checkpoint()
    expect not restarts_with(StudyFile { ..slow, min_lull_ms: 3_000, max_lull_ms: 3_001 })
    expect since.was_logged("max_lull_ms")
  })
}

type Lull = Int where 0 <= it <= 10_000
type LullRange = Int where 1 <= it <= 200

test "a study asks its questions if it's accepted, and is accepted with 100 ms to ask in" (
  min_ms: Lull,
  range_ms: LullRange,
) {
  with_study(slow, () => {
    if not restarts_with(StudyFile {
      ..slow,
      min_lull_ms: min_ms,
      max_lull_ms: min_ms + range_ms,
    }) {
      expect range_ms < 100
      return
    }

    _ = pair("ann", "bo")
    reply = send("ann", "sort of")
    wait(11s)
    expect reply + receive("ann") == "you: sort of\npartner: sort of?\n"
  })
}

// ## The acknowledgement

test "a study with a brace in its acknowledgement is refused, and the error names it" {
  with_study(brisk, () => {
    if each(false, true) { _ = invite() }
    since = checkpoint()
    acknowledgement: Text = each(`ah, {phrase}, ok`, `ok {name}`, `ok }`)
    expect not restarts_with(StudyFile { ..brisk, acknowledgement })
    expect since.was_logged("acknowledgement")
  })
}

const pieces = ["ok", ", é ", "phrase", `{phrase}`, `{Phrase}`, `{`, `}`]
type Piece = Int where 0 <= it <= 6
type Wording = List<Piece> where 1 <= it.size <= 3

test "a new study is refused exactly if a line that it inserts would show a brace" (
  question: Wording,
  acknowledgement: Wording,
) {
  (asks, acknowledges) =
    (question.map(i => pieces[i]).join(""), acknowledgement.map(i => pieces[i]).join(""))
  inserted = "partner: {asks.replace(`{phrase}`, "sort of")}\nyou: teal\npartner: {acknowledges}\n"
  with_study(slow, () => {
    condition = ConditionFile { ..hedge, questions: [asks] }
    has_started =
      restarts_with(StudyFile { ..brisk, conditions: [condition], acknowledgement: acknowledges })
    expect has_started == not (inserted.has('{') or inserted.has('}'))
    if not has_started { return }

    _ = pair("ann", "bo")
    say_and_pause("ann", "sort of blue")
    reply = send("ann", "teal")
    wait(1s)
    expect reply + receive("ann") == inserted
  })
}
