// When a question comes, and when an exchange ends.
import server/scenarios { checkpoint, move_clock, set_disk_fault, wait }
import ./helpers/people { ask_ann, pair }
import ./helpers/relay { receive, send, with_study }
import ./helpers/studies { slow, StudyFile }
import ./helpers/tables { events_of, export_of }

with scenarios

test "a question comes as soon as the lull is long enough" {
  with_study(slow, () => {
    _ = pair("ann", "bo")
    _ = send("ann", "it's sort of blue")
    wait(4_600ms)
    expect receive("ann") == ""
    wait(300ms)
    expect receive("ann") == "partner: sort of?\n"
  })
}

test "with no answer pause, an exchange ends with its answer" {
  with_study(StudyFile { ..slow, answer_pause_ms: 0 }, () => {
    _ = pair("ann", "bo")
    ask_ann(slow)
    expect send("ann", "teal") == "you: teal\npartner: ok\n"
    _ = send("bo", "got it")
    rows = export_of(1)
    expect rows.map(row => row.event) == ["said", "question", "answer", "acknowledgement", "said"]
    expect rows[3].at() == rows[2].at()
  })
}

test "with no time to hold a message, it's released at once" {
  with_study(StudyFile { ..slow, max_hold_ms: 0 }, () => {
    _ = pair("ann", "bo")
    ask_ann(slow)
    _ = send("bo", "got it")
    expect receive("ann") == "partner: got it\n"
    expect export_of(1)[3].held_ms == 0
  })
}

test "with no lull, a question comes with its phrase" {
  with_study(StudyFile { ..slow, min_lull_ms: 0 }, () => {
    _ = pair("ann", "bo")
    expect send("ann", "sort of") == "you: sort of\npartner: sort of?\n"
    rows = export_of(1)
    expect rows[1].at() == rows[0].at()
  })
}

test "an exchange ends at its hundredth held message, even if a timer has run since its first" {
  with_study(slow, () => {
    _ = pair("ann", "bo")
    _ = pair("cy", "di")
    ask_ann(slow)
    _ = send("bo", "first")
    _ = send("cy", "hello")
    wait(5s)
    _ = send("bo", "more\n".repeat(110))
    wait(2s)
    rows = export_of(1)
    expect rows[2..].map(row => row.event[..])
      == List.filled(100, "held") + List.filled(100, "released") + List.filled(11, "said")
  })
}

test "each timer runs within 20 ms of its time" {
  with_study(slow, () => {
    _ = pair("ann", "bo")
    ask_ann(slow)
    _ = send("ann", "teal")
    wait(50s)
    _ = send("bo", "well\nthe thing")
    wait(15s)
    _ = send("ann", "hello?")
    wait(21s)
    expect events_of(1) == "said question answer acknowledgement said said question held released"

    // These are the lull, the answer's pause, the gap and the hold.
    rows = export_of(1)
    for (from, to, time) in [(0, 1, 5s), (2, 3, 5s), (1, 6, 60s), (7, 8, 20s)] {
      expect time <= rows[to].at() - rows[from].at() <= time + 20ms
    }
  })
}

test "a question is on time even if it falls due before one that's already being waited for" {
  with_study(StudyFile { ..slow, min_lull_ms: 150 }, () => {
    _ = pair("ann", "bo")
    _ = pair("cy", "di")
    _ = send("cy", "a thing")
    wait(200ms)
    _ = send("cy", "that one")
    wait(6s)
    _ = send("di", "well\nanother thing")  // This has to wait for the gap.
    wait(Duration.from_ms(each(0, 300, 600)))
    _ = send("ann", "sort of")
    wait(2s)
    rows = export_of(1)
    expect 150ms <= rows[1].at() - rows[0].at() <= 170ms
  })
}

test "a timer is on time even if it's set while a later one is being waited for" {
  with_study(StudyFile { ..slow, answer_pause_ms: 150 }, () => {
    _ = pair("ann", "bo")
    _ = pair("cy", "di")
    ask_ann(slow)
    _ = send("cy", "hello")
    wait(Duration.from_ms(each(0, 300, 600)))
    _ = send("ann", "teal")
    wait(2s)
    rows = export_of(1)
    expect 150ms <= rows[3].at() - rows[2].at() <= 170ms
  })
}

test "a question that can't be saved is tried again, about once a second" {
  with_study(slow, () => {
    _ = pair("ann", "bo")
    _ = send("ann", "sort of")
    since = checkpoint()
    set_disk_fault(each(:full, :error))
    wait(12s)
    expect receive("ann") == ""
    expect 5 <= since.log_lines().count(line => line.contains("can't advance")) <= 15

    set_disk_fault(:ok)
    wait(3s)
    expect receive("ann") == "partner: sort of?\n"
  })
}

test "the end of an exchange that can't be saved is tried again" {
  with_study(slow, () => {
    _ = pair("ann", "bo")
    ask_ann(slow)
    _ = send("bo", "got it")
    set_disk_fault(each(:full, :error))
    wait(30s)
    expect receive("ann") == ""

    set_disk_fault(:ok)
    wait(10s)
    expect receive("ann") == "partner: got it\n"
  })
}

test "the timers follow the machine's clock" {
  with_study(slow, () => {
    _ = pair("ann", "bo")
    _ = send("ann", "sort of")
    move_clock(5s)
    wait(1s)
    expect receive("ann") == "partner: sort of?\n"

    // A longer step than this would be taken for a freeze.
    wait(1s)
    _ = send("bo", "got it")
    move_clock(800ms)
    wait(19_200ms)
    expect receive("ann") == "partner: got it\n"
  })
}
