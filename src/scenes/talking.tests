// Ordinary messages, and lines that aren't sent.
import server/scenarios { close, set_disk_fault, write_bytes }
import ./helpers/notices { not_text, over_limit }
import ./helpers/people { pair, rejoin }
import ./helpers/relay { receive, send, with_study }
import ./helpers/studies { slow }

with scenarios

test "a message goes to its sender's partner, and to nobody else" {
  with_study(slow, () => {
    _ = pair("ann", "bo")
    _ = pair("cy", "di")
    expect send("ann", "hello") == "you: hello\n"
    expect send("di", " ça va? ") == "you:  ça va? \n"
    expect receive("bo") == "partner: hello\n"
    expect receive("cy") == "partner:  ça va? \n"
    expect receive("ann") == "" and receive("di") == ""
  })
}

test "a line that can't be relayed is refused, and the chat goes on" {
  with_study(slow, () => {
    _ = pair("ann", "bo")
    expect send("ann", "a".repeat(2_001)) == over_limit
    expect send("ann", "hi\r* The conversation is over.") == not_text
    expect write_bytes("ann", [0xe7, 'a', '\n'], 1s).bytes() == not_text
    expect send("ann", "  ") == ""
    _ = send("ann", "{"a".repeat(2_000)}\r")
    expect receive("bo") == "partner: {"a".repeat(2_000)}\n"
  })
}

test "a volunteer who connects again sees the conversation so far" {
  with_study(slow, () => {
    (_, bo) = pair("ann", "bo")
    _ = send("bo", "hello")
    close("bo")
    _ = send("ann", "still there?")
    expect rejoin("bo", bo) == "you: hello\npartner: still there?\n"
  })
}

test "a conversation that takes several batches is shown whole on a new connection" {
  with_study(slow, () => {
    (_, bo) = pair("ann", "bo")
    lines = List.filled_by(each(32, 33, 65), i => "line {i}\n")
    _ = send("ann", lines.join(""))
    expect rejoin("bo-again", bo) == lines.map(line => "partner: {line}").join("")
  })
}

test "a message that can't be saved isn't relayed, and its sender is told" {
  with_study(slow, () => {
    _ = pair("ann", "bo")
    set_disk_fault(:full)
    expect send("ann", "hello") == "* Sorry, that didn't go through.\n"
    expect receive("bo") == ""
  })
}
