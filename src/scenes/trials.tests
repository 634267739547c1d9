// The researcher's table of trials.
import tasks
import server/scenarios { kill, wait, write_bytes }
import ./helpers/people { ask_after_control, ask_ann, pair, say_and_pause }
import ./helpers/relay { receive, send, start_again, with_study }
import ./helpers/studies { brisk, brisk_with_control, StudyFile }
import ./helpers/tables { events_of, table_of, timed, TrialRow, trials }

with scenarios

test "a control's row has what its volunteer said next" {
  with_study(brisk_with_control, () => {
    expect trials() == []
    _ = pair("ann", "bo")
    say_and_pause("ann", "maybe blue")
    _ = send("bo", "which blue?")
    _ = send("ann", "=teal, I think")
    _ = send("ann", "/end")
    expect trials()
      == [timed(`1,2,TIME,1,quiet,maybe,control,you: maybe blue,,,0,,0,<4>,"you: =teal, I think"`)]
  })
}

test "a question's row follows its exchange, and is the same after a restart" {
  with_study(brisk_with_control, () => {
    _ = pair("ann", "bo")
    for text in ["maybe blue", "maybe green"] { say_and_pause("ann", text) }
    say_and_pause("bo", "sort of red")
    _ = send("ann", "ok")
    _ = send("bo", "dark")
    while_open = trials()[1]
    _ = send("bo", "like wine")
    wait(1s)
    expect receive("bo") == "partner: oh ok\npartner: ok\n"
    _ = send("bo", "next one")

    expect while_open == timed(
      "1,5,TIME,2,hedge,sort of,open,you: sort of red,partner: sort of?,<7>,1,you: dark,1,,"
    )
    rows = [
      timed("1,2,TIME,1,quiet,maybe,control,you: maybe blue,,,0,,0,<3>,you: maybe green"),
      timed(
        "1,5,TIME,2,hedge,sort of,answered,you: sort of red,partner: sort of?,<7>,2,"
          + "\"you: dark\tyou: like wine\",1,<11>,you: next one"
      ),
    ]
    expect trials() == rows
    kill()
    _ = start_again()
    expect trials() == rows
  })
}

test "what's said after the next trial isn't a trial's next message" {
  with_study(StudyFile { ..brisk_with_control, min_gap_messages: 2 }, () => {
    ask_after_control()
    _ = send("ann", "held back")
    wait(4s)
    _ = send("ann", "passed on")
    expect trials()[0] == timed("1,2,TIME,1,quiet,maybe,control,you: maybe blue,,,0,,0,,")
  })
}

test "a question is unanswered if its exchange ends with no line captured" {
  with_study(brisk, () => {
    _ = pair("ann", "bo")
    ask_ann(brisk)
    _ = send("bo", "got it")
    wait(3s)
    expect send("ann", "I meant teal") == "partner: got it\nyou: I meant teal\n"
    say_and_pause("bo", "sort of odd")
    _ = send("bo", "/end")
    expect trials() == [
      timed(
        "1,2,TIME,1,hedge,sort of,unanswered,you: sort of blue,partner: sort of?,,0,,1,<5>,"
          + "you: I meant teal"
      ),
      timed("1,7,TIME,2,hedge,sort of,unanswered,you: sort of odd,partner: sort of?,,0,,0,,"),
    ]
  })
}

test "trials are listed by conversation, and one conversation's can be asked for" {
  with_study(brisk_with_control, () => {
    _ = pair("ann", "bo")
    _ = pair("cy", "di")
    say_and_pause("di", "Maybe")
    say_and_pause("ann", "sort of blue")
    question = timed("1,2,TIME,1,hedge,sort of,open,you: sort of blue,partner: sort of?,,0,,0,,")
    control = timed("2,2,TIME,4,quiet,maybe,control,you: Maybe,,,0,,0,,")
    expect trials() == [question, control]
    expect trials("trials 1") == [question] and trials("trials 2") == [control]
    for id in [3, 0, -1] {
      expect send("lena", "trials {id}") == "ERR no such conversation\n"
    }

    for rest in ["x", "1 2"] {
      expect send("lena", "trials {rest}") == "ERR unknown command\n"
    }
  })
}

test "an answered question is no longer open, even if its end leaves no entry" {
  with_study(StudyFile { ..brisk, acknowledgement: none }, () => {
    _ = pair("ann", "bo")
    ask_ann(brisk)
    _ = send("ann", `"teal", really`)
    for outcome in ["open", "answered"] {
      expect trials() == [
        timed(
          "1,2,TIME,1,hedge,sort of,{outcome},you: sort of blue,partner: sort of?,<3>,1,"
            + `"you: ""teal"", really",0,,`
        ),
      ]
      wait(1s)
    }

    expect events_of(1) == "said question answer"
  })
}

test "the table shows one moment, however much is said while it's being sent" {
  with_study(brisk, () => {
    _ = pair("ann", "bo")
    ask_ann(brisk)
    for _ in 0..200 { _ = send("ann", "a".repeat(2_000)) }
    _ = pair("cy", "di")
    say_and_pause("cy", "sort of red")
    before = send("lena", "trials")
    expect before.size > 400_000 and before.ends_with(",,0,,0,,\n")

    // Lena doesn't read yet, so the relay has to stop within the first row.
    beginning = write_bytes("lena", "trials\n", 0s).bytes()
    _ = tasks.all(() => send("cy", "dark"), () => send("di", "got it"))
    wait(1s)
    say_and_pause("di", "sort of odd")
    expect (beginning + write_bytes("lena", "", 1s).bytes()).utf8_lossy() == before
    expect table_of<TrialRow>("lena", "trials").map(row => row.outcome)
      == ["answered", "answered", "open"]
  })
}
