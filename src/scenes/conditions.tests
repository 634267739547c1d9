// Keeping the conditions level, and controls.
import tasks
import server/scenarios { close, kill, wait, write_bytes }
import ./helpers/notices { debrief_of }
import ./helpers/people { ask_after_control, pair, rejoin, say_and_pause }
import ./helpers/relay { receive, send, sleep_until, start_again, with_study }
import ./helpers/studies { brisk_with_control, slow, StudyFile }
import ./helpers/tables { balance, events_of, export_of, table_of, TrialRow, trials }

with scenarios

test "when two conversations want a condition's last place at once, only one gets it" {
  with_study(slow, () => {
    _ = pair("ann", "bo")
    _ = pair("cy", "di")
    simulate(only: [], () => {
      _ = tasks.map(["ann", "cy"], name => send(name, "sort of"))
      wait(7s)
    })

    expect [receive("ann"), receive("cy")].sorted() == ["", "partner: sort of?\n"]
  })
}

// This is tried with the timer asking, and with the message's own change asking.
test "a tie between conditions goes either way" {
  with_study(each(slow, StudyFile { ..slow, min_lull_ms: 0 }), () => {
    var questions = Set<Text>()
    for i in 0..40 {
      _ = pair("a{i}", "b{i}")
      _ = send("a{i}", "sort of a thing")
      wait(6s)

      // After an even number of questions, the two conditions are level.
      question = export_of(i + 1)[1]
      if i % 2 == 0 { questions.add(question.condition) }
      _ = send("lena", "end {i + 1}")
    }

    expect questions.size == 2
  })
}

test "twenty conversations that use a shared phrase at once are split evenly" {
  with_study(brisk_with_control, () => {
    speakers = List.filled_by(20, i => "a{i}")
    for i, name in speakers { _ = pair(name, "b{i}") }
    _ = tasks.map(speakers, name => send(name, "sort of blue"))
    wait(1s)
    screens = tasks.map(speakers, name => receive(name))
    expect screens.sorted() == List.filled(10, Text("")) + List.filled(10, "partner: sort of?\n")
    expect balance() == ["hedge,10", "quiet,10"]
    expect table_of<TrialRow>("lena", "trials").map(row => "{row.conversation} {row.outcome}")
      == List.filled_by(20, i => "{i + 1} {if screens[i] == "" { "control" } else { "open" }}")
  })
}

// ## Controls

test "a control is recorded and counted, but is on no screen and in no debrief" {
  with_study(brisk_with_control, () => {
    _ = pair("ann", "bo")
    say_and_pause("ann", "maybe blue")
    expect send("bo", "which blue?") == "partner: maybe blue\nyou: which blue?\n"
    expect receive("ann") == "partner: which blue?\n"
    expect send("ann", "=teal, I think") == "you: =teal, I think\n"
    expect send("ann", "/end")
      == debrief_of(["  you: maybe blue", "  partner: which blue?", "  you: =teal, I think"])
    expect receive("bo")
      == "partner: =teal, I think\n"
        + debrief_of(["  partner: maybe blue", "  you: which blue?", "  partner: =teal, I think"])

    rows = export_of(1)
    expect send("lena", "export 1").lines()[3] == "1,2,{rows[1].time},control,quiet,maybe,,,"
    expect 500ms <= rows[1].at() - rows[0].at() <= 520ms
    expect balance() == ["hedge,0", "quiet,1"]
  })
}

test "a control doesn't disturb a line that's being typed" {
  with_study(brisk_with_control, () => {
    _ = pair("ann", "bo")
    _ = send("ann", "maybe blue")
    expect write_bytes("ann", "or may", 1s).bytes() == ""
    expect events_of(1) == "said control"
    expect send("ann", "be not") == "you: or maybe not\n"
    expect receive("bo") == "partner: maybe blue\npartner: or maybe not\n"
  })
}

test "the gap in messages starts again from a control" {
  with_study(StudyFile { ..brisk_with_control, min_gap_messages: 2 }, () => {
    ask_after_control()
    expect events_of(1) == "said control said said question"
  })
}

test "the gap in time starts again from a control, even across a restart" {
  with_study(StudyFile { ..brisk_with_control, min_gap_ms: 60_000, min_gap_messages: 2 }, () => {
    (ann, bo) = pair("ann", "bo")
    say_and_pause("ann", "maybe blue")
    if each(false, true) {
      kill()
      _ = start_again()
      for (name, code) in [("ann", ann), ("bo", bo)] {
        close(name)
        _ = rejoin(name, code)
      }
    }

    for text in ["sort of red", "sort of pink"] { say_and_pause("bo", text) }
    wait(1m)
    expect events_of(1) == "said control said said"
  })
}

test "a control needs a lull, and a volunteer who is connected" {
  with_study(brisk_with_control, () => {
    _ = pair("ann", "bo")
    sent = Clock.now()
    _ = send("ann", "maybe blue")
    sleep_until(sent, 200)
    _ = send("bo", "ok")
    expect send("ann", "maybe red").ends_with("you: maybe red\n")
    close("ann")
    wait(3s)
    expect balance() == ["hedge,0", "quiet,0"] and trials() == []
  })
}

test "a message gets one trial, even if no gap is needed" {
  with_study(StudyFile { ..brisk_with_control, min_gap_messages: 0 }, () => {
    _ = pair("ann", "bo")
    _ = send("ann", "sort of blue")
    wait(3s)
    expect events_of(1) is "said control" | "said question"
  })
}
