// Signing in, and the limit on a volunteer's connections.
import tasks
import server/scenarios {
  close, power_loss, set_disk_fault, start, wait, write_bytes, write_bytes_until,
}
import ./helpers/notices { consent, line_too_long, paired, welcome }
import ./helpers/people { invite, pair, reach, rejoin, Stage }
import ./helpers/relay { last_words, receive, send, sign_in_researcher, type_ahead, with_study }
import ./helpers/studies { brisk, brisk_with_long_lull, slow }
import ./helpers/tables { volunteers }

with scenarios

test "an invitation's code signs a volunteer in, even after a power failure" {
  with_study(slow, () => {
    codes = [invite().code, invite().code]
    power_loss()
    start([])
    expect send("bo", codes[1]) == "{welcome}* You are volunteer 2.\n{consent}"
  })
}

test "a stranger is turned away, and their later lines aren't run" {
  with_study(slow, () => {
    (line, refusal) = each(
      ("researcher guess", "ERR wrong token"),
      ("invite", "* That code isn't known."),
      ("", "* That code isn't known."),
    )
    reply = write_bytes("stranger", "{line}\ninvite\n", 1s)
    expect reply.bytes() == "{welcome}{refusal}\n"
    expect reply.is_closed()
    expect send("lena", "invite").starts_with("OK 1 ")
  })
}

test "a code may have spaces around it, and a first line may have 512 bytes" {
  with_study(brisk_with_long_lull, () => {
    expect send("ann", "  {invite().code} \r") == "{welcome}* You are volunteer 1.\n{consent}"
    expect last_words("long", "{"x".repeat(512)}\n") == "{welcome}* That code isn't known.\n"
    expect last_words("longer", "{"x".repeat(513)}\n") == "{welcome}{line_too_long}"
  })
}

// ## Many connections

const elsewhere = "* You have signed in elsewhere, so this connection is closing.\n"

test "a fifth sign-in closes the oldest connection, and the trial that's coming still comes" {
  with_study(brisk, () => {
    (ann, _) = pair("ann", "bo")
    for name in ["ann-2", "ann-3", "ann-4"] { _ = rejoin(name, ann) }
    _ = send("bo", "hi")
    for name in ["ann", "ann-2", "ann-3", "ann-4"] { expect receive(name) == "partner: hi\n" }

    expect send("ann-4", "sort of blue") == "you: sort of blue\n"
    expect rejoin("ann-5", ann) == "partner: hi\nyou: sort of blue\n"
    expect last_words("ann", "") == "you: sort of blue\n{elsewhere}"
    wait(500ms)
    for name in ["ann-2", "ann-3"] {
      expect receive(name) == "you: sort of blue\npartner: sort of?\n"
    }

    for name in ["ann-4", "ann-5"] { expect receive(name) == "partner: sort of?\n" }
    row = volunteers()[0]
    expect row.status == "talking" and row.connected == "yes"
    expect receive("bo") == "partner: sort of blue\n"
  })
}

// `hang_up` closes that one of the open connections, counting from the oldest, if there are others.
type Call = sign_in | hang_up(Position)
type Position = Int where 0 <= it <= 3
type Calls = List<Call> where it.size <= 8

test "at any stage, a volunteer keeps their newest four connections, and nothing else changes" (
  stage: Stage,
  calls: Calls,
) {
  with_study(slow, () => {
    ann = reach(stage)
    tables = ["volunteers", "export 1", "trials"].map(command => send("lena", command))
    greeting = send("ann-first", ann)
    var open: List<Text> = ["ann", "ann-first"]
    for i, call in List.filled(2, Call.sign_in) + calls + [:sign_in] {
      match call {
        :sign_in => {
          expect send("ann-{i}", ann) == greeting
          open.push("ann-{i}")
          if open.size > 4 { expect last_words(open.remove(0), "") == elsewhere }
        }
        :hang_up(index) => if open.size > max(index, 1) { close(open.remove(index)) }
      }

      for reply in tasks.map(open, name => write_bytes(name, "", 50ms)) {
        expect reply.bytes() == "" and not reply.is_closed()
      }
    }

    expect ["volunteers", "export 1", "trials"].map(command => send("lena", command)) == tables
  })
}

test "when a volunteer signs in many times at once, four connections are kept" {
  with_study(slow, () => {
    ann = reach(each(Stage.invited, :waiting, :asked))
    replies = simulate(
      only: [],
      () => tasks.map_index(
        7,
        i => write_bytes_until("ann-{i}", "{ann}\n", 2s, reply => reply.is_closed()),
      ),
    )
    expect last_words("ann", "") == elsewhere
    expect replies.count(reply => not reply.is_closed()) == 4
    for reply in replies {
      expect reply.is_closed() == reply.bytes().ends_with(elsewhere)
    }
  })
}

// The conversation is too long to be sent to a connection that isn't reading.
test "the oldest connection is closed even if it isn't reading its conversation or its debrief" {
  with_study(slow, () => {
    (ann, _) = pair("ann", "bo")
    close("ann")
    for _ in 0..100 { _ = send("bo", "a".repeat(2_000)) }
    _ = send("bo", "bye")
    if each(false, true) { _ = send("lena", "end 1") }
    for i in 0..6 {
      _ = write_bytes("ann-{i}", "{ann}\n", 0s)
      wait(50ms)
    }

    wait(1s)
    for i in 0..6 {
      reply = write_bytes("ann-{i}", "", 1s)
      expect reply.bytes().contains("partner: bye\n") == (i >= 2)
      if i < 2 { expect reply.is_closed() }
    }
  })
}

test "a line that's waiting to be saved as its connection is replaced is still sent, once" {
  with_study(slow, () => {
    (ann, _) = pair("ann", "bo")
    for i in 0..3 { _ = rejoin("ann-{i}", ann) }
    set_disk_fault(:slow(300ms))
    type_ahead("bo", "hi")
    wait(50ms)
    type_ahead("ann", "hello")
    wait(50ms)
    _ = write_bytes("ann-3", "{ann}\n", 0s)
    expect last_words("ann", "") == elsewhere
    wait(2s)
    expect receive("bo") == "you: hi\npartner: hello\n"
    expect receive("ann-3").ends_with("{paired}partner: hi\nyou: hello\n")
  })
}

test "a researcher may have any number of connections" {
  with_study(slow, () => {
    for i in 0..6 { sign_in_researcher("lena-{i}") }
    expect send("lena", "invite").starts_with("OK 1 ")
  })
}
