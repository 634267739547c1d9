// These tests run the real main on a simulated network, disk and clock.
import random
import tasks
import server/scenarios { close, kill, power_loss, wait, write_bytes }
import ./model { Model, Timing, Word }
import ./scenes/helpers/notices { debrief_of, no_text, not_text, nothing_to_quote, over_limit }
import ./scenes/helpers/people {
  ask_after_control, ask_ann, pair, rejoin, relays, say_and_pause, says,
}
import ./scenes/helpers/relay {
  receive, reconnect_researcher, send, sign_in_researcher, sleep_until, start_again, with_study,
}
import ./scenes/helpers/studies { brisk, brisk_with_control, ConditionFile, slow, StudyFile }
import ./scenes/helpers/tables {
  balance, events_of, export_of, ExportRow, table_of, timed, TrialRow, trials,
}

with scenarios

// ## The table of trials

test "a control's row has what its volunteer said next" {
  with_study(brisk_with_control, () => {
    expect trials() == []
    _ = pair("ann", "bo")
    say_and_pause("ann", "maybe blue")
    _ = send("bo", "which blue?")
    _ = send("ann", "=teal, I think")
    _ = send("ann", "/end")
    expect trials()
      == [timed(`1,2,TIME,1,quiet,maybe,control,you: maybe blue,,,0,,0,<4>,"you: =teal, I think"`)]
  })
}

test "a question's row follows its exchange, and is the same after a restart" {
  with_study(brisk_with_control, () => {
    _ = pair("ann", "bo")
    for text in ["maybe blue", "maybe green"] { say_and_pause("ann", text) }
    say_and_pause("bo", "sort of red")
    _ = send("ann", "ok")
    _ = send("bo", "dark")
    while_open = trials()[1]
    _ = send("bo", "like wine")
    wait(1s)
    expect receive("bo") == "partner: oh ok\npartner: ok\n"
    _ = send("bo", "next one")

    expect while_open == timed(
      "1,5,TIME,2,hedge,sort of,open,you: sort of red,partner: sort of?,<7>,1,you: dark,1,,"
    )
    rows = [
      timed("1,2,TIME,1,quiet,maybe,control,you: maybe blue,,,0,,0,<3>,you: maybe green"),
      timed(
        "1,5,TIME,2,hedge,sort of,answered,you: sort of red,partner: sort of?,<7>,2,"
          + "\"you: dark\tyou: like wine\",1,<11>,you: next one"
      ),
    ]
    expect trials() == rows
    kill()
    _ = start_again()
    expect trials() == rows
  })
}

test "what's said after the next trial isn't a trial's next message" {
  with_study(StudyFile { ..brisk_with_control, min_gap_messages: 2 }, () => {
    ask_after_control()
    _ = send("ann", "held back")
    wait(4s)
    _ = send("ann", "passed on")
    expect trials()[0] == timed("1,2,TIME,1,quiet,maybe,control,you: maybe blue,,,0,,0,,")
  })
}

test "a question is unanswered if its exchange ends with no line captured" {
  with_study(brisk, () => {
    _ = pair("ann", "bo")
    ask_ann(brisk)
    _ = send("bo", "got it")
    wait(3s)
    expect send("ann", "I meant teal") == "partner: got it\nyou: I meant teal\n"
    say_and_pause("bo", "sort of odd")
    _ = send("bo", "/end")
    expect trials() == [
      timed(
        "1,2,TIME,1,hedge,sort of,unanswered,you: sort of blue,partner: sort of?,,0,,1,<5>,"
          + "you: I meant teal"
      ),
      timed("1,7,TIME,2,hedge,sort of,unanswered,you: sort of odd,partner: sort of?,,0,,0,,"),
    ]
  })
}

test "trials are listed by conversation, and one conversation's can be asked for" {
  with_study(brisk_with_control, () => {
    _ = pair("ann", "bo")
    _ = pair("cy", "di")
    say_and_pause("di", "Maybe")
    say_and_pause("ann", "sort of blue")
    question = timed("1,2,TIME,1,hedge,sort of,open,you: sort of blue,partner: sort of?,,0,,0,,")
    control = timed("2,2,TIME,4,quiet,maybe,control,you: Maybe,,,0,,0,,")
    expect trials() == [question, control]
    expect trials("trials 1") == [question] and trials("trials 2") == [control]
    for id in [3, 0, -1] {
      expect send("lena", "trials {id}") == "ERR no such conversation\n"
    }

    for rest in ["x", "1 2"] {
      expect send("lena", "trials {rest}") == "ERR unknown command\n"
    }
  })
}

test "an answered question is no longer open, even if its end leaves no entry" {
  with_study(StudyFile { ..brisk, acknowledgement: none }, () => {
    _ = pair("ann", "bo")
    ask_ann(brisk)
    _ = send("ann", `"teal", really`)
    for outcome in ["open", "answered"] {
      expect trials() == [
        timed(
          "1,2,TIME,1,hedge,sort of,{outcome},you: sort of blue,partner: sort of?,<3>,1,"
            + `"you: ""teal"", really",0,,`
        ),
      ]
      wait(1s)
    }

    expect events_of(1) == "said question answer"
  })
}

test "the table shows one moment, however much is said while it's being sent" {
  with_study(brisk, () => {
    _ = pair("ann", "bo")
    ask_ann(brisk)
    for _ in 0..200 { _ = send("ann", "a".repeat(2_000)) }
    _ = pair("cy", "di")
    say_and_pause("cy", "sort of red")
    before = send("lena", "trials")
    expect before.size > 400_000 and before.ends_with(",,0,,0,,\n")

    // Lena doesn't read yet, so the relay has to stop within the first row.
    beginning = write_bytes("lena", "trials\n", 0s).bytes()
    _ = tasks.all(() => send("cy", "dark"), () => send("di", "got it"))
    wait(1s)
    say_and_pause("di", "sort of odd")
    expect (beginning + write_bytes("lena", "", 1s).bytes()).utf8_lossy() == before
    expect table_of<TrialRow>("lena", "trials").map(row => row.outcome)
      == ["answered", "answered", "open"]
  })
}

// ## Replies

test "a reply quotes the partner's latest message, and isn't a change" {
  with_study(brisk, () => {
    _ = pair("ann", "bo")
    says("ann", "is it blue?")
    says("ann", "is it round?")
    says("bo", "hm")
    relays("bo", "/re yes", "[re: is it round?] yes")
    relays("ann", "/re good", "[re: yes] good")
    expect send("ann", "/end") == debrief_of([
      "  you: is it blue?",
      "  you: is it round?",
      "  partner: hm",
      "  partner: [re: is it round?] yes",
      "  you: [re: yes] good",
    ])
    expect receive("bo") == debrief_of([
      "  partner: is it blue?",
      "  partner: is it round?",
      "  you: hm",
      "  you: [re: is it round?] yes",
      "  partner: [re: yes] good",
    ])
    expect events_of(1) == "said said said said said ended"
    expect export_of(1)[3].a_saw == "partner: [re: is it round?] yes"
  })
}

test "a long message is quoted by its first 40 characters" {
  with_study(brisk, () => {
    _ = pair("ann", "bo")
    says("ann", "the tall one beside the window on the left side")
    relays("bo", "/re got it", "[re: the tall one beside the window on the le...] got it")
    forty = "\u{e9}".repeat(40)
    says("ann", forty)
    relays("bo", "/re ok", "[re: {forty}] ok")
    says("ann", "{forty}\u{e9}")
    relays("bo", "/re ok", "[re: {forty}...] ok")
  })
}

test "a reply needs text and something to quote, and only /re makes one" {
  with_study(brisk, () => {
    _ = pair("ann", "bo")
    says("ann", "hi")
    expect send("ann", "/re hello?") == nothing_to_quote
    expect send("ann", "/re") == no_text
    for line in ["/re", "/re   ", " /re \u{3000}"] { expect send("bo", line) == no_text }
    says("bo", "/red")
    says("bo", "/Re yes")
    relays("bo", "  /re /end", "[re: hi] /end")
    expect events_of(1) == "said said said said"
  })
}

test "a reply's text is unchanged, and has to be plain" {
  with_study(brisk, () => {
    _ = pair("ann", "bo")
    says("ann", " hi ")
    relays("bo", "\u{a0}/re  /re ça ] ", "[re:  hi ]  /re ça ] ")
    for line in ["/re a\rb", "/re\tyes", "/re \tyes"] { expect send("bo", line) == not_text }
    expect write_bytes("bo", concat(["/re ", [0xe7], "a\n"]), 1s).bytes() == not_text
    relays("ann", "/re ok", "[re:  /re ça ] ] ok")
  })
}

test "the limit on a message includes its quotation" {
  with_study(brisk, () => {
    _ = pair("ann", "bo")
    says("ann", "hi")
    relays("bo", "/re {"x".repeat(1_991)}", "[re: hi] {"x".repeat(1_991)}")
    expect send("bo", "/re {"x".repeat(each(1_992, 1_997, 5_000))}") == over_limit
    expect receive("ann") == ""
  })
}

test "spaces before /re don't count toward the limit, though they do in any other line" {
  with_study(brisk, () => {
    _ = pair("ann", "bo")
    says("ann", "hi")
    indent = each(" ", "\u{3000}").repeat(each(10, 2_000, 2_001, 9_000))
    longest = "x".repeat(1_991)
    relays("bo", "{indent}/re {longest}", "[re: hi] {longest}")
    for rest in ["/re {longest}x", "/re {longest}{longest}", longest, "/red {longest}"] {
      expect send("bo", "{indent}{rest}") == over_limit
    }

    expect send("bo", "{indent}{" ".repeat(2_000)}\n/re next") == "{over_limit}you: [re: hi] next\n"
    expect send("bo", "{indent}{" ".repeat(2_000)}/end") == over_limit
    expect events_of(1) == "said said said"
  })
}

test "only a reply's own words are searched for phrases" {
  with_study(brisk, () => {
    _ = pair("ann", "bo")
    says("ann", "sort of blue")
    relays("bo", "/re which blue?", "[re: sort of blue] which blue?")
    wait(3s)
    expect receive("ann") == "" and receive("bo") == "" and balance() == ["hedge,0"]
    relays("ann", "/re sort of teal", "[re: which blue?] sort of teal")
    wait(500ms)
    expect receive("ann") == "partner: sort of?\n"
    expect trials() == [
      timed(
        "1,4,TIME,1,hedge,sort of,open,you: [re: which blue?] sort of teal,partner: sort of?,,0,,0,,"
      ),
    ]
  })
}

test "a line that's typed to look like a reply is all its author's own" {
  with_study(brisk, () => {
    _ = pair("ann", "bo")
    says("ann", "[re: x] y")
    relays("bo", "/re z", "[re: [re: x] y] z")
    says("ann", "[re: sort of] hm")
    wait(500ms)
    expect receive("ann") == "partner: sort of?\n"
  })
}

test "a reply is still a reply after a restart" {
  with_study(brisk, () => {
    (ann, bo) = pair("ann", "bo")
    says("ann", "left or right?")
    relays("bo", "/re left", "[re: left or right?] left")
    kill()
    _ = start_again()
    for name in ["ann", "bo"] { close(name) }
    expect rejoin("ann", ann) == "you: left or right?\npartner: [re: left or right?] left\n"
    expect rejoin("bo", bo) == "partner: left or right?\nyou: [re: left or right?] left\n"
    relays("ann", "/re thanks", "[re: left] thanks")
  })
}

test "a reply that races with an exchange's end quotes the question exactly if it's hidden" {
  with_study(brisk, () => {
    (ann, bo) = pair("ann", "bo")
    says("bo", "which?")
    say_and_pause("ann", "sort of")
    answered = Clock.now()
    _ = send("ann", "teal")
    sleep_until(answered, each(980, 1_000, 1_010, 1_020, 1_040))
    simulate(only: [], () => {
      _ = tasks.all(() => send("ann", "/re dark"), () => send("bo", "/re got it"))
      wait(4s)
    })

    (ann_saw, bo_saw) = (rejoin("ann-again", ann), rejoin("bo-again", bo))
    expect not bo_saw.contains("sort of?") and not bo_saw.contains("oh ok")
    expect not bo_saw.contains("teal") and ann_saw.count("] got it\n") == 1
    was_answer = ann_saw.contains("you: [re: sort of?] dark\n")
    expect bo_saw.count("] dark\n") == if was_answer { 0 } else { 1 }
  })
}

test "replies that cross are shown alike to both, and each quotes the line above it" {
  with_study(brisk, () => {
    (ann, bo) = pair("ann", "bo")
    says("ann", "a")
    says("bo", "b")
    simulate(only: [], () => {
      _ = tasks.all(() => send("ann", "/re c"), () => send("bo", "/re d"))
    })

    (ann_saw, bo_saw) = (rejoin("ann-again", ann), rejoin("bo-again", bo))
    if ann_saw.ends_with("d\n") {
      expect ann_saw.ends_with("you: [re: b] c\npartner: [re: c] d\n")
      expect bo_saw.ends_with("partner: [re: b] c\nyou: [re: c] d\n")
    } else {
      expect ann_saw.ends_with("partner: [re: a] d\nyou: [re: d] c\n")
      expect bo_saw.ends_with("you: [re: a] d\npartner: [re: d] c\n")
    }
  })
}

test "replies in an exchange are in the debrief and in trials as they were on the screen" {
  with_study(brisk, () => {
    (ann, bo) = pair("ann", "bo")
    say_and_pause("ann", "sort of blue")
    expect send("bo", "/re got it").ends_with("you: [re: sort of blue] got it\n")
    expect send("ann", "/re teal") == "partner: sort of?\nyou: [re: sort of?] teal\n"
    power_loss()
    _ = start_again()
    wait(2s)
    expect rejoin("ann-again", ann)
      .ends_with("partner: oh ok\npartner: [re: sort of blue] got it\n")
    expect send("ann-again", "/re good") == "you: [re: got it] good\n"
    expect rejoin("bo-again", bo)
      == "partner: sort of blue\nyou: [re: sort of blue] got it\npartner: [re: got it] good\n"

    expect trials() == [
      timed(
        "1,2,TIME,1,hedge,sort of,answered,you: sort of blue,partner: sort of?,<4>,1,"
          + "you: [re: sort of?] teal,1,<7>,you: [re: got it] good"
      ),
    ]
    lines = send("ann-again", "/end")
    expect lines.contains("\n! written by your partner, and held back: [re: sort of blue] got it\n")
    expect lines.contains("\n! written by you, and hidden from your partner: [re: sort of?] teal\n")
    expect lines.contains(" s late: [re: sort of blue] got it\n  you: [re: got it] good\n")
  })
}

// ## The running relay against the model

// A message is sent every two seconds at most. Under these timings, nothing falls due within 200 ms
// of one, unless it's due at once, so the order of events never hangs on a timer's lateness.
const beat = 2_000

const unhurried = Timing {
  min_lull: 2_200,
  max_lull: 5_700,
  answer_pause: 2_400,
  max_hold: 4_600,
  min_gap: 15_000,
}

const timings = [
  unhurried,
  Timing { ..unhurried, answer_pause: 0 },
  Timing { ..unhurried, max_hold: 0 },
  Timing { ..unhurried, min_lull: 0, min_gap: 0 },
]

// Balance is left out, since either conversation may win a race for a condition's last place.
const no_lead_limit = 1_000

// The study that the model has built in.
fn model_study(timing: Timing, has_control: Bool) -> StudyFile {
  thing = ConditionFile { name: "vague", phrases: ["thing"], questions: ["thing?"] }
  StudyFile {
    conditions: [
      ConditionFile { name: "hedge", phrases: ["maybe"], questions: ["maybe?"] },
      if has_control { ConditionFile { ..thing, questions: none, control: true } } else { thing },
    ],
    max_lead: no_lead_limit,
    acknowledgement: "ok",
    min_lull_ms: timing.min_lull,
    max_lull_ms: timing.max_lull,
    answer_pause_ms: timing.answer_pause,
    max_hold_ms: timing.max_hold,
    min_gap_ms: timing.min_gap,
    min_gap_messages: 2,
  }
}

// Volunteers 0 and 1 have conversation 1, and 2 and 3 have conversation 2.
const names = ["ann", "bo", "cy", "di"]

data Turn { who: Int where 0 <= it <= 3, word: Word, is_reply: Bool, beats: Int where 1 <= it <= 3 }
type TimingChoice = Int where 0 <= it <= 3
type Turns = List<Turn> where it.size <= 16

// Only the relay's own timers act here. Returns the number of trials.
fn compare_with_model(timing: Timing, has_control: Bool, turns: [Turn]) -> Int {
  var models = List.filled(2, Model(timing, no_lead_limit, has_control)), trials = 0
  with_study(model_study(timing, has_control), () => {
    _ = pair("ann", "bo")
    _ = pair("cy", "di")
    began = Clock.now()
    var screens = List.filled(4, Text("")), now = 0, lead = 0
    for number, turn in turns {
      text = "{turn.word.name} {number}"
      sleep_until(began, now)
      if not turn.is_reply {
        screens[turn.who].add(send(names[turn.who], text))
        models[turn.who / 2].say(turn.who % 2, text, now)
      } else if models[turn.who / 2].reply(turn.who % 2, text, now) {
        screens[turn.who].add(send(names[turn.who], "/re {text}"))
      } else {
        expect send(names[turn.who], "/re {text}") == nothing_to_quote
      }

      for ms in now..now + turn.beats * beat by 100 {
        for edit model in models { model.tick(ms, edit lead) }
      }

      now += turn.beats * beat
      sleep_until(began, now - 400)
      for who, news in tasks.map(names, name => receive(name)) {
        screens[who].add(news)
        expect screens[who] == models[who / 2].screen(who % 2).map(line => "{line}\n").join("")
      }
    }

    for i, model in models {
      rows = export_of(i + 1)
      check_times(rows, model, began)
      trials += rows.count(row => row.event is "question" | "control")
    }
  })

  trials
}

// A question that waits for the gap is late by as much as the one before it, as well as by its own
// timer's 10 ms, so this allows more than that.
fn check_times(rows: [ExportRow], model: Model, began: Moment) {
  for who in 0..2 {
    saved = rows.filter(row => (if who == 0 { row.a_saw } else { row.b_saw }) != "")
    wanted = model.lines.filter(line => line.who == who)
    expect saved.size == wanted.size
    for i, line in wanted { expect 0 <= (saved[i].at() - began).ms() - line.at <= 100 }
  }
}

test "the running relay shows what the model does, when it does" (
  choice: TimingChoice,
  has_control: Bool,
  turns: Turns,
) {
  _ = compare_with_model(timings[choice], has_control, turns)
}

test "they agree over a long session with many trials" {
  seed = each(0..4)
  var rng = random.new(seed)
  turns = List.filled_by(100, _ => Turn {
    who: rng.below(4),
    word: Word.all[rng.below(3)],
    is_reply: rng.below(3) == 0,
    beats: 1 + rng.below(3),
  })

  expect compare_with_model(timings[seed], each(false, true), turns) >= 10
}

// ## Failures

// This runs many times, with a crash, a power loss or a bad disk at each write in turn.
test "whatever fails in an exchange, it stays hidden and a confirmed message arrives once" {
  with_study(slow, () => {
    (ann, bo) = pair("ann", "bo")
    _ = send("ann", "sort of")
    (crossing_reply, answer_reply) = simulate(() => {
      wait(5s)
      replies = (send("bo", "got it"), send("ann", "teal"))
      wait(6s)
      replies
    })

    wait(2m)
    ann_saw = rejoin("ann-again", ann)
    bo_saw = rejoin("bo-again", bo)
    expect not bo_saw.contains("sort of?") and not bo_saw.contains("partner: ok")

    was_asked = ann_saw.contains("partner: sort of?\n")
    was_answer = ann_saw.contains("partner: sort of?\nyou: teal\n")
    expect bo_saw.count("partner: teal\n")
      == if was_answer { 0 } else { ann_saw.count("you: teal\n") }
    expect ann_saw.count("partner: got it\n") == bo_saw.count("you: got it\n")
    if crossing_reply.contains("you: got it\n") { expect bo_saw.count("you: got it\n") == 1 }
    if answer_reply.contains("you: teal\n") { expect ann_saw.count("you: teal\n") == 1 }

    sign_in_researcher("lena-again")
    expect send("lena-again", "balance").contains("hedge,{if was_asked { 1 } else { 0 }}\n")
    expect table_of<TrialRow>("lena-again", "trials").size == if was_asked { 1 } else { 0 }
  })
}

test "whatever fails around a control, it's counted at most once and changes no screen" {
  with_study(brisk_with_control, () => {
    (ann, bo) = pair("ann", "bo")
    _ = send("ann", "maybe blue")
    simulate(() => wait(1s))

    wait(2m)
    expect rejoin("ann-again", ann) == "you: maybe blue\n"
    expect rejoin("bo-again", bo) == "partner: maybe blue\n"
    reconnect_researcher()
    count = trials().size
    expect events_of(1) == ["said", "said control"][count]
    expect balance() == ["hedge,0", "quiet,{count}"]
  })
}
