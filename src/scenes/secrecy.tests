// A question and its answer never reach the partner. Replies that quote one are in replies.tests.
import tasks
import server/scenarios { power_loss, start, wait, write_bytes }
import ./helpers/people { ask_ann, pair, rejoin }
import ./helpers/relay { receive, send, with_study }
import ./helpers/studies { slow }

with scenarios

test "the partner sees nothing of an exchange, and their messages follow it" {
  with_study(slow, () => {
    _ = pair("ann", "bo")
    ask_ann(slow)
    expect send("bo", "got it") == "you: got it\n"
    expect send("ann", "teal, really") == "you: teal, really\n"
    wait(5s)
    expect receive("ann") == "partner: ok\npartner: got it\n"
    _ = send("ann", "next one")
    expect receive("bo") == "partner: next one\n"
  })
}

test "a message that races with the question is hidden exactly if its sender saw the question first" {
  with_study(slow, () => {
    (ann, bo) = pair("ann", "bo")
    _ = send("ann", "sort of")
    wait(Duration.from_ms(each(4_880, 4_900, 4_920)))
    simulate(only: [], () => {
      _ = tasks.all(() => send("ann", "teal"), () => send("bo", "got it"))
      wait(7s)
    })

    ann_saw = rejoin("ann-again", ann)
    bo_saw = rejoin("bo-again", bo)
    was_answer = ann_saw.contains("partner: sort of?\nyou: teal\n")
    expect bo_saw.count("partner: teal\n") == if was_answer { 0 } else { 1 }
    expect ann_saw.count("partner: got it\n") == 1
    expect not bo_saw.contains("sort of?")
  })
}

// ## Whatever an answer says

// Sends `line`, listens for half a second at most, and notes what came. That's as closely as two
// runs can be timed, since the simulated network's delays differ even when the answers don't.
fn note(edit log: List<Text>, connection: Str, line: Str) {
  reply = write_bytes(connection, line, 500ms)
  log.push("{connection} {reply.is_closed()} {reply.bytes().utf8_lossy()}")
}

// Runs a server in which Ann gives this answer, and returns all that the other volunteers are sent
// from then on, before any conversation ends.
fn sent_to_others(answer: Str) -> List<Text> {
  shown = answer.replace("/re ", "[re: sort of?] ")
  var log = List<Text>()
  with_study(slow, () => {
    (ann, bo) = pair("ann", "bo")
    _ = pair("cy", "di")
    ask_ann(slow)
    expect send("ann", answer) == "you: {shown}\n"
    for line in ["", "got it\n", "/re yes\n", "/agree\n", "a\tb\n", "{"a".repeat(2_001)}\n"] {
      note(edit log, "bo", line)
    }

    note(edit log, "bo-again", "{bo}\n")
    expect send("ann", answer).ends_with("you: {shown}\n")

    // If a phrase in the answer had counted, Cy's question or Bo's would come differently.
    note(edit log, "cy", "a thing\n")
    for _ in 0..6 {
      for name in ["bo", "cy", "di"] { note(edit log, name, "") }
    }

    wait(1m)
    note(edit log, "bo", "/re well\nsort of\n")
    for _ in 0..12 { note(edit log, "bo", "") }

    power_loss()
    start([])
    note(edit log, "bo-later", "{bo}\n")
    expect rejoin("ann-again", ann).count("you: {shown}\n") == 2
  })

  log
}

test "the others are sent the same bytes at each step, whatever a hidden answer says" {
  usual = sent_to_others("teal")
  expect usual.has("cy false partner: what thing?\n")
  expect usual.has("bo false partner: sort of?\n")

  answer = each(
    "sort of a thing",
    "?",
    "got it",
    "/end it",
    "/re teal",
    "* partner: ça",
    "a".repeat(2_000),
  )
  expect sent_to_others(answer) == usual
}
