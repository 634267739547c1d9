// Compares the running relay with the model in ../model.tests.
import random
import tasks
import server/scenarios
import ../model { Model, Timing, Word }
import ./helpers/notices { nothing_to_quote }
import ./helpers/people { pair }
import ./helpers/relay { receive, send, sleep_until, with_study }
import ./helpers/studies { ConditionFile, StudyFile }
import ./helpers/tables { export_of, ExportRow }

with scenarios

// A message is sent every two seconds at most. Under these timings, nothing falls due within 200 ms
// of one, unless it's due at once, so the order of events never hangs on a timer's lateness.
const beat = 2_000

const unhurried = Timing {
  min_lull: 2_200,
  max_lull: 5_700,
  answer_pause: 2_400,
  max_hold: 4_600,
  min_gap: 15_000,
}

const timings = [
  unhurried,
  Timing { ..unhurried, answer_pause: 0 },
  Timing { ..unhurried, max_hold: 0 },
  Timing { ..unhurried, min_lull: 0, min_gap: 0 },
]

// Balance is left out, since either conversation may win a race for a condition's last place.
const no_lead_limit = 1_000

// The study that the model has built in.
fn model_study(timing: Timing, has_control: Bool) -> StudyFile {
  thing = ConditionFile { name: "vague", phrases: ["thing"], questions: ["thing?"] }
  StudyFile {
    conditions: [
      ConditionFile { name: "hedge", phrases: ["maybe"], questions: ["maybe?"] },
      if has_control { ConditionFile { ..thing, questions: none, control: true } } else { thing },
    ],
    max_lead: no_lead_limit,
    acknowledgement: "ok",
    min_lull_ms: timing.min_lull,
    max_lull_ms: timing.max_lull,
    answer_pause_ms: timing.answer_pause,
    max_hold_ms: timing.max_hold,
    min_gap_ms: timing.min_gap,
    min_gap_messages: 2,
  }
}

// Volunteers 0 and 1 have conversation 1, and 2 and 3 have conversation 2.
const names = ["ann", "bo", "cy", "di"]

data Turn { who: Int where 0 <= it <= 3, word: Word, is_reply: Bool, beats: Int where 1 <= it <= 3 }
type TimingChoice = Int where 0 <= it <= 3
type Turns = List<Turn> where it.size <= 16

// Only the relay's own timers act here. Returns the number of trials.
fn compare_with_model(timing: Timing, has_control: Bool, turns: [Turn]) -> Int {
  var models = List.filled(2, Model(timing, no_lead_limit, has_control)), trials = 0
  with_study(model_study(timing, has_control), () => {
    _ = pair("ann", "bo")
    _ = pair("cy", "di")
    began = Clock.now()
    var screens = List.filled(4, Text("")), now = 0, lead = 0
    for number, turn in turns {
      text = "{turn.word.name} {number}"
      sleep_until(began, now)
      if not turn.is_reply {
        screens[turn.who].add(send(names[turn.who], text))
        models[turn.who / 2].say(turn.who % 2, text, now)
      } else if models[turn.who / 2].reply(turn.who % 2, text, now) {
        screens[turn.who].add(send(names[turn.who], "/re {text}"))
      } else {
        expect send(names[turn.who], "/re {text}") == nothing_to_quote
      }

      for ms in now..now + turn.beats * beat by 100 {
        for edit model in models { model.tick(ms, edit lead) }
      }

      now += turn.beats * beat
      sleep_until(began, now - 400)
      for who, news in tasks.map(names, name => receive(name)) {
        screens[who].add(news)
        expect screens[who] == models[who / 2].screen(who % 2).map(line => "{line}\n").join("")
      }
    }

    for i, model in models {
      rows = export_of(i + 1)
      check_times(rows, model, began)
      trials += rows.count(row => row.event is "question" | "control")
    }
  })

  trials
}

// A question that waits for the gap is late by as much as the one before it, as well as by its own
// timer's 10 ms, so this allows more than that.
fn check_times(rows: [ExportRow], model: Model, began: Moment) {
  for who in 0..2 {
    saved = rows.filter(row => (if who == 0 { row.a_saw } else { row.b_saw }) != "")
    wanted = model.lines.filter(line => line.who == who)
    expect saved.size == wanted.size
    for i, line in wanted { expect 0 <= (saved[i].at() - began).ms() - line.at <= 100 }
  }
}

test "the running relay shows what the model does, when it does" (
  choice: TimingChoice,
  has_control: Bool,
  turns: Turns,
) {
  _ = compare_with_model(timings[choice], has_control, turns)
}

test "they agree over a long session with many trials" {
  seed = each(0..4)
  var rng = random.new(seed)
  turns = List.filled_by(100, _ => Turn {
    who: rng.below(4),
    word: Word.all[rng.below(3)],
    is_reply: rng.below(3) == 0,
    beats: 1 + rng.below(3),
  })

  expect compare_with_model(timings[seed], each(false, true), turns) >= 10
}
