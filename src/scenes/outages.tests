// Time that the relay spends down or frozen never ends an exchange.
import server/scenarios {
  checkpoint, close, kill, move_clock, power_loss, send_sigterm, set_disk_fault, start, wait,
  write_bytes,
}
import ../events { Side }
import ./helpers/people { ask_ann, pair, rejoin }
import ./helpers/relay { freeze, receive, send, sleep_until, start_again, type_ahead, with_study }
import ./helpers/studies { brisk, brisk_with_gap, brisk_with_long_lull, slow, StudyFile }
import ./helpers/tables { balance, events_of, export_of, timed, trials }

with scenarios

// ## Restarts

test "a shutdown tells the volunteers, and doesn't wait for them" {
  with_study(slow, () => {
    _ = pair("ann", "bo")
    since = checkpoint()
    send_sigterm()
    expect since.exit_codes() == [0] and checkpoint().at - since.at < 1_000
    expect receive("ann") == "* The relay is stopping. Please connect again in a moment.\n"
  })
}

test "an exchange carries on after a power failure" {
  with_study(slow, () => {
    (ann, bo) = pair("ann", "bo")
    ask_ann(slow)
    _ = send("bo", "got it")
    power_loss()
    start([])
    expect rejoin("ann-again", ann) == "you: sort of blue\npartner: sort of?\n"
    _ = send("ann-again", "teal")
    wait(5s)
    expect receive("ann-again") == "partner: ok\npartner: got it\n"
    expect rejoin("bo-again", bo) == "partner: sort of blue\nyou: got it\n"
  })
}

test "a phrase from before a long outage isn't asked about" {
  with_study(slow, () => {
    (ann, _) = pair("ann", "bo")
    _ = send("ann", "sort of")
    power_loss()
    wait(1m)
    start([])
    wait(10s)
    expect rejoin("ann-again", ann) == "you: sort of\n"
  })
}

// Bo's message is held, and then the relay is down for 5 s. Both come back, on new connections.
// Returns when the relay started.
fn interrupt_exchange() -> Moment {
  (ann, bo) = pair("ann", "bo")
  ask_ann(brisk)
  _ = send("bo", "got it")
  kill()
  wait(5s)
  started = start_again()
  expect rejoin("ann-again", ann) == "you: sort of blue\npartner: sort of?\n"
  expect rejoin("bo-again", bo) == "partner: sort of blue\nyou: got it\n"
  started
}

test "an answer is still hidden after an outage that's longer than a message may be held" {
  with_study(brisk_with_gap, () => {
    _ = interrupt_exchange()
    expect send("ann-again", "more like teal") == "you: more like teal\n"
    wait(1s)
    expect receive("ann-again") == "partner: oh ok\npartner: got it\n"
    expect receive("bo-again") == ""
    expect export_of(1)[5].held_ms is some(ms) and ms > 6_000
  })
}

test "with no answer after an outage, a held message waits its whole time again" {
  with_study(brisk_with_gap, () => {
    started = interrupt_exchange()
    sleep_until(started, 2_000)
    expect receive("ann-again") == ""
    sleep_until(started, 3_800)
    expect receive("ann-again") == "partner: got it\n"
  })
}

test "a trial's durations include an outage" {
  with_study(brisk_with_gap, () => {
    _ = interrupt_exchange()
    _ = send("ann-again", "teal")
    wait(1s)
    _ = send("ann-again", "so")
    expect trials() == [
      timed(
        "1,2,TIME,1,hedge,sort of,answered,you: sort of blue,partner: sort of?,<4>,1,you: teal,1,"
          + "<7>,you: so"
      ),
    ]
  })
}

test "an exchange ends on time if the clock was set back since the relay started" {
  with_study(brisk_with_gap, () => {
    move_clock(-1h)
    _ = pair("ann", "bo")
    ask_ann(brisk)
    _ = send("ann", "teal")
    wait(1s)
    expect receive("ann") == "partner: oh ok\n"
  })
}

type Stop = killed | power_cut | shut_down | shut_down_slowly | frozen

// `up_ms` is how long the relay runs before this outage. That's too short for either wait.
data Outage { up_ms: Int where 0 <= it <= 500, stop: Stop, down_ms: Int where 0 <= it <= 10_000 }
type Outages = List<Outage> where 1 <= it.size <= 3

// Returns when the relay started again.
fn go_through(outage: Outage, stalling_code: Str) -> Moment {
  wait(Duration.from_ms(outage.up_ms))
  match outage.stop {
    :killed => kill()
    :power_cut => power_loss()
    :shut_down => send_sigterm()
    :shut_down_slowly => {
      // A shutdown takes seconds if a connection isn't reading what it's sent.
      _ = write_bytes("stalled", "{stalling_code}\n", 0s)
      wait(100ms)
      send_sigterm()
      close("stalled")
    }
    :frozen => {
      resumes = freeze(2s + Duration.from_ms(outage.down_ms))
      sleep_until(resumes, 0)
      return resumes
    }
  }

  wait(Duration.from_ms(outage.down_ms))
  start_again()
}

type Progress = unanswered | answered | crossed | answered_and_crossed

test "however the relay stops, and however often, an exchange gets whole waits once it starts" (
  progress: Progress,
  outages: Outages,
) {
  with_study(brisk_with_gap, () => {
    _ = pair("ann", "bo")
    ask_ann(brisk)
    (cy, _) = pair("cy", "di")
    _ = send("cy", "{"a".repeat(2_000)}\n".repeat(100))
    if progress is :crossed | :answered_and_crossed { _ = send("bo", "got it") }
    if progress is :answered | :answered_and_crossed { _ = send("ann", "teal") }

    var started = Clock.now()
    for outage in outages { started = go_through(outage, cy) }
    wait(5s)

    rows = export_of(1)
    ending = rows.filter(row => row.event is "acknowledgement" | "released")
    (count, whole_wait) = match progress {
      :unanswered => (0, forever)
      :answered => (1, 1s)
      :crossed => (1, 3s)
      :answered_and_crossed => (2, 1s)
    }

    expect ending.size == count

    // A scene takes up to 60 ms to notice that the relay has started.
    for row in ending {
      expect whole_wait - 60ms <= row.at() - started <= whole_wait + 20ms
    }
  })
}

// ## Freezes

test "an answer that's sent during a freeze, or just after it, is hidden" {
  with_study(brisk, () => {
    _ = pair("ann", "bo")
    ask_ann(brisk)
    expect send("bo", "got it") == "you: got it\n"
    resumes = freeze(5s)
    sleep_until(resumes, each(-4_000, 300))
    type_ahead("ann", "I mean\nmore like teal")
    sleep_until(resumes, 2_000)
    expect receive("ann") == "you: I mean\nyou: more like teal\npartner: oh ok\npartner: got it\n"
    expect receive("bo") == ""
    expect trials() == [
      timed(
        "1,2,TIME,1,hedge,sort of,answered,you: sort of blue,partner: sort of?,<4>,2,"
          + "\"you: I mean\tyou: more like teal\",1,,"
      ),
    ]
    expect export_of(1)[6].held_ms is some(ms) and ms >= 6_000
  })
}

test "with no answer after a freeze, a held message waits its whole time again" {
  with_study(brisk, () => {
    _ = pair("ann", "bo")
    ask_ann(brisk)
    _ = send("bo", "got it")
    resumes = freeze(5s)
    sleep_until(resumes, 2_000)
    expect receive("ann") == ""
    sleep_until(resumes, 3_800)
    expect receive("ann") == "partner: got it\n"
  })
}

test "being idle isn't a freeze" {
  with_study(brisk, () => {
    _ = pair("ann", "bo")
    ask_ann(brisk)
    wait(each(0s, 10s))
    _ = send("bo", "got it")
    wait(3s)
    expect receive("ann") == "partner: got it\n"
    expect export_of(1)[3].held_ms is some(ms) and 3_000 <= ms <= 3_020
  })
}

test "a freeze between two lines of an answer doesn't end it" {
  with_study(brisk, () => {
    _ = pair("ann", "bo")
    ask_ann(brisk)
    expect send("ann", "I mean") == "you: I mean\n"
    sleep_until(freeze(2_500ms), 300)
    expect send("ann", "more like teal") == "you: more like teal\n"
    wait(2s)
    expect receive("ann") == "partner: oh ok\n"
    expect receive("bo") == ""
  })
}

test "a question that falls due in a freeze is asked afterward, unless its lull is over" {
  (length, is_asked) = each((2s, true), (5s, false))
  with_study(brisk_with_long_lull, () => {
    _ = pair("ann", "bo")

    // This returns 100 ms after the message has come back.
    expect send("ann", "sort of blue") == "you: sort of blue\n"
    sleep_until(freeze(length), 100)
    expect receive("ann") == if is_asked { "partner: sort of?\n" } else { "" }
    wait(5s)
    expect events_of(1) == if is_asked { "said question" } else { "said" }
    expect balance() == [if is_asked { "hedge,1" } else { "hedge,0" }]
  })
}

// A freeze begins `after_ms` into a hold of 3 s, and lasts `ms`. Just before it, Cy's message
// starts a save that takes `save_ms`, and any line from `sender` has to wait for that.
data Freeze {
  after_ms: Int where 200 <= it <= 2_950,
  ms: Int where 2_000 <= it <= 6_000,
  save_ms: Int where 0 <= it <= 200,
  sender: Side?,
}

test "whatever the relay is doing when it freezes, an exchange gets whole waits afterward" (
  case: Freeze,
) {
  with_study(brisk, () => {
    _ = pair("cy", "di")
    _ = pair("ann", "bo")
    ask_ann(brisk)
    held = Clock.now()
    _ = send("bo", "got it")
    set_disk_fault(:slow(Duration.from_ms(case.save_ms)))
    sleep_until(held, case.after_ms - 40)
    type_ahead("cy", "hello")
    sleep_until(held, case.after_ms - 20)
    if case.sender is some(side) {
      type_ahead(if side is :a { "ann" } else { "bo" }, "teal")
    }

    sleep_until(held, case.after_ms)
    resumes = freeze(Duration.from_ms(case.ms))
    sleep_until(resumes, 5_000)

    whole_wait = if case.sender is some(:a) { 1s } else { 3s }
    released = export_of(2).first_where(row => row.event == "released")
      else panic("the exchange never ended")
    expect whole_wait - 1ms <= released.at() - resumes
    expect released.at() - resumes <= whole_wait + Duration.from_ms(case.save_ms) + 30ms
  })
}

// The steady clock stands still while a machine sleeps, so all that the relay sees is a later date.
test "an exchange gets whole waits after the machine has been asleep" {
  with_study(brisk, () => {
    wait(5s)
    _ = pair("ann", "bo")
    ask_ann(brisk)
    _ = send("bo", "got it")
    wait(Duration.from_ms(each(0, 300, 600, 2_500)))
    move_clock(each(2s, 5s, 1h))
    woke = Clock.now()
    sleep_until(woke, 2_800)
    expect receive("ann") == ""
    sleep_until(woke, 3_600)
    expect receive("ann") == "partner: got it\n"
  })
}

// Cy keeps the disk busy, so every change waits seconds for its turn.
test "a slow disk isn't a freeze" {
  with_study(StudyFile { ..brisk, max_hold_ms: 10_000 }, () => {
    _ = pair("cy", "di")
    _ = pair("ann", "bo")
    ask_ann(brisk)
    held = Clock.now()
    _ = send("bo", "got it")
    set_disk_fault(:slow(2_200ms))
    type_ahead("cy", "hello\n".repeat(20))
    sleep_until(held, each(5_000, 9_000, 10_500))
    type_ahead("bo", "still there?")
    sleep_until(held, 20_000)
    expect export_of(2).first_where(row => row.event == "released")?.held_ms is some(ms)
      and 10_000 <= ms <= 15_500
  })
}
