// Ordinary messages, and lines that aren't sent.
import server/scenarios { close, set_disk_fault, wait, write_bytes }
import ./helpers/notices { no_partner, no_text, not_text, over_limit }
import ./helpers/people { ask_ann, enroll, pair, rejoin }
import ./helpers/relay { receive, send, with_study }
import ./helpers/studies { brisk_with_long_lull, slow }
import ./helpers/tables { timed, trials }

with scenarios

test "a message goes to its sender's partner, and to nobody else" {
  with_study(slow, () => {
    _ = pair("ann", "bo")
    _ = pair("cy", "di")
    expect send("ann", "hello") == "you: hello\n"
    expect send("di", " ça va? ") == "you:  ça va? \n"
    expect receive("bo") == "partner: hello\n"
    expect receive("cy") == "partner:  ça va? \n"
    expect receive("ann") == "" and receive("di") == ""
  })
}

test "a line that can't be relayed is refused, and the chat goes on" {
  with_study(slow, () => {
    _ = pair("ann", "bo")
    expect send("ann", "a".repeat(2_001)) == over_limit
    expect send("ann", "hi\r* The conversation is over.") == not_text
    expect write_bytes("ann", [0xe7, 'a', '\n'], 1s).bytes() == not_text
    expect send("ann", "  ") == ""
    _ = send("ann", "{"a".repeat(2_000)}\r")
    expect receive("bo") == "partner: {"a".repeat(2_000)}\n"
  })
}

test "a blank line, /agree and a bare /re are neither messages nor answers" {
  with_study(brisk_with_long_lull, () => {
    _ = pair("ann", "bo")
    _ = enroll("cy")
    expect send("cy", "") == ""
    expect send("cy", "/agree") == no_partner

    ask_ann(brisk_with_long_lull)
    expect send("ann", "/agree") == "* You have already agreed.\n"
    expect send("ann", "/re") == no_text
    expect send("ann", "") == ""
    wait(2s)
    expect receive("ann") == "" and receive("bo") == ""
    expect trials()
      == [timed("1,2,TIME,1,hedge,sort of,open,you: sort of blue,partner: sort of?,,0,,0,,")]
  })
}

test "a volunteer who connects again sees the conversation so far" {
  with_study(slow, () => {
    (_, bo) = pair("ann", "bo")
    _ = send("bo", "hello")
    close("bo")
    _ = send("ann", "still there?")
    expect rejoin("bo", bo) == "you: hello\npartner: still there?\n"
  })
}

test "a conversation that takes several batches is shown whole on a new connection" {
  with_study(slow, () => {
    (_, bo) = pair("ann", "bo")
    lines = List.filled_by(each(32, 33, 65), i => "line {i}\n")
    _ = send("ann", lines.join(""))
    expect rejoin("bo-again", bo) == lines.map(line => "partner: {line}").join("")
  })
}

test "a message that can't be saved isn't relayed, and its sender is told" {
  with_study(slow, () => {
    _ = pair("ann", "bo")
    set_disk_fault(:full)
    expect send("ann", "hello") == "* Sorry, that didn't go through.\n"
    expect receive("bo") == ""
  })
}
