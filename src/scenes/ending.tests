// The end of a conversation, and the debrief.
import server/scenarios { close, set_disk_fault, start, wait, write_bytes }
import ../debrief
import ./helpers/notices { debrief_of, paired, welcome }
import ./helpers/people { ask_ann, have_exchange, pair, reach, says, Stage }
import ./helpers/relay { last_words, send, type_ahead, with_study }
import ./helpers/studies { brisk_with_long_lull, slow }
import ./helpers/tables { events_of, table_of, TrialRow }

with scenarios

test "a volunteer or the researcher can end a conversation for both" {
  with_study(slow, () => {
    _ = pair("ann", "bo")
    expect send("lena", "end 2") == "ERR no such conversation\n"
    _ = if each(true, false) { send("ann", "/end") } else { send("lena", "end 1") }
    reply = write_bytes("bo", "", 1s)
    expect reply.bytes().starts_with("* The conversation is over.") and reply.is_closed()
  })
}

test "ending an answered exchange releases what's held, unacknowledged, and ends it just once" {
  with_study(brisk_with_long_lull, () => {
    _ = pair("ann", "bo")
    ask_ann(brisk_with_long_lull)
    _ = send("bo", "got it")
    expect send("ann", "teal") == "you: teal\n"
    expect send("lena", "end 1\nend 1") == "OK\nOK\n"
    expect last_words("ann", "")
      == "partner: got it\n" + debrief_of([
        "  you: sort of blue",
        "! sent to you, as if from your partner: sort of?",
        "! written by your partner, and held back: got it",
        "! written by you, and hidden from your partner: teal",
        "! passed on to you, 0.2 s late: got it",
      ])
    expect events_of(1) == "said question held answer released ended"
    expect table_of<TrialRow>("lena", "trials").map(row => row.outcome) == ["answered"]
  })
}

test "a message or a reply that's saved just after the end is refused, and its sender is told" {
  with_study(slow, () => {
    _ = pair("ann", "bo")
    says("bo", "hi")
    set_disk_fault(:slow(300ms))
    type_ahead("lena", "end 1")
    wait(50ms)
    type_ahead("ann", each("bye", "/re bye"))
    wait(2s)
    expect last_words("ann", "")
      == "* That wasn't sent, since the conversation had ended.\n{debrief_of(["  partner: hi"])}"
  })
}

test "/end lets a volunteer go at any stage" {
  with_study(slow, () => {
    stage = each(Stage.all)
    _ = reach(stage)
    _ = last_words(if stage is :asked { each("ann", "bo") } else { "ann" }, "/end\n")
  })
}

// ## The debrief

test "at the end, both volunteers see every change, even one who had left" {
  with_study(slow, () => {
    (_, bo) = pair("ann", "bo")
    have_exchange()
    close("bo")
    expect send("ann", "/end") == debrief_of([
      "  you: sort of blue",
      "! sent to you, as if from your partner: sort of?",
      "! written by your partner, and held back: got it",
      `! written by you, and hidden from your partner: "teal", really`,
      "! sent to you, as if from your partner: ok",
      "! passed on to you, 5.1 s late: got it",
    ])
    expect send("bo", bo)
      == "{welcome}* You are volunteer 2.\npartner: sort of blue\nyou: got it\n" + debrief_of([
        "  partner: sort of blue",
        "! sent to your partner, as if from you: sort of?",
        "! written by you, and held back: got it",
        `! written by your partner, and hidden from you: "teal", really`,
        "! sent to your partner, as if from you: ok",
        "! passed on to your partner, 5.1 s late: got it",
      ])
  })
}

test "signing in after the end doesn't invite a message" {
  with_study(slow, () => {
    (ann, _) = pair("ann", "bo")
    _ = send("ann", "hello")
    greeting = "{welcome}* You are volunteer 1.\n"
    expect send("ann-before", ann) == "{greeting}{paired}you: hello\n"
    _ = send("ann", "/end")
    expect send("ann-after", ann) == "{greeting}you: hello\n{debrief_of(["  you: hello"])}"
  })
}

test "signing in says that there's a partner exactly if a message would then be sent" {
  with_study(slow, () => {
    (ann, bo) = pair("ann", "bo")
    if each(false, true) { ask_ann(slow) }
    (ender, line) = each(("ann", "/end"), ("bo", "/end"), ("lena", "end 1"), ("lena", "balance"))
    _ = send(ender, line)
    if each(false, true) { start([]) }

    reply = send("again", "{each(ann, bo)}\nanyone there?")
    expect reply.contains(paired) == reply.contains("you: anyone there?\n")
    expect reply.contains(paired) != reply.contains(debrief.heading)
  })
}
