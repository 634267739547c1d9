// The researcher's commands, the export and the table of volunteers. The table of trials has its
// own scenes, in trials.tests.
import server/scenarios { set_disk_fault, wait }
import ./helpers/notices { line_too_long }
import ./helpers/people { ask_ann, enroll, have_exchange, invite, pair }
import ./helpers/relay { last_words, send, with_study }
import ./helpers/studies { brisk_with_long_lull, slow }
import ./helpers/tables { export_of, volunteers }

with scenarios

test "a researcher can carry on after a bad command or a full disk" {
  with_study(slow, () => {
    expect send("lena", "invite everyone") == "ERR unknown command\n"
    set_disk_fault(:full)
    expect send("lena", "invite") == "ERR not saved\n"
    set_disk_fault(:ok)
    expect send("lena", "invite").starts_with("OK 1 ")
  })
}

test "a line that's no command is refused, and one of over 256 bytes closes the connection" {
  with_study(brisk_with_long_lull, () => {
    for line in ["x".repeat(256), "pair 1", ""] {
      expect send("lena", line) == "ERR unknown command\n"
    }

    expect last_words("lena", "{"x".repeat(257)}\n") == line_too_long
  })
}

test "the export aligns what each volunteer saw" {
  with_study(slow, () => {
    _ = pair("ann", "bo")
    have_exchange()
    _ = send("lena", "end 1")
    rows = export_of(1)
    expect rows.map(row => "{row.event} | {row.a_saw} | {row.b_saw}") == [
      "said | you: sort of blue | partner: sort of blue",
      "question | partner: sort of? | ",
      "held |  | you: got it",
      `answer | you: "teal", really | `,
      "acknowledgement | partner: ok | ",
      "released | partner: got it | ",
      "ended |  | ",
    ]
    expect rows[1].condition == "hedge" and rows[1].phrase == "sort of"
    expect rows[5].held_ms is some(ms) and 5_100 <= ms < 5_150
    expect send("lena", "export 2") == "ERR no such conversation\n"
    expect send("lena", "balance") == "OK 3\ncondition,questions\nhedge,1\nvague,0\n"
  })
}

test "an export has its own conversation's entries, numbered, with each question's condition" {
  with_study(slow, () => {
    _ = pair("ann", "bo")
    _ = pair("cy", "di")
    ask_ann(slow)
    _ = send("di", "hello\nthat THING")
    wait(6s)
    rows = export_of(2)
    expect rows.map(
      row => "{row.conversation}.{row.entry} {row.condition}/{row.phrase} {row.b_saw}"
    ) == ["2.1 / you: hello", "2.2 / you: that THING", "2.3 vague/thing partner: what thing?"]
  })
}

test "the researcher can see where each volunteer has got to" {
  with_study(slow, () => {
    _ = pair("ann", "bo")
    _ = pair("cy", "di")
    _ = send("ann", "/end")
    _ = enroll("ed")
    _ = invite()
    rows = volunteers()
    expect rows.map(row => "{row.status} {row.conversation else 0}{row.side}")
      == ["finished 1a", "finished 1b", "talking 2a", "talking 2b", "waiting 0", "invited 0"]
  })
}

test "a volunteer can't use the researcher's commands" {
  with_study(slow, () => {
    _ = pair("ann", "bo")
    command = each("export 1", "trials")
    expect send("bo", command) == "you: {command}\n"
  })
}
