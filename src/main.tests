// These tests run the real main on a simulated network, disk and clock.
import random
import tasks
import server/scenarios {
  checkpoint, close, kill, move_clock, power_loss, send_sigterm, set_disk_fault, start, wait,
  write_bytes,
}
import ./events { Side }
import ./model { Model, Timing, Word }
import ./scenes/helpers/notices { debrief_of, no_text, not_text, nothing_to_quote, over_limit }
import ./scenes/helpers/people {
  ask_after_control, ask_ann, enroll, invite, pair, rejoin, relays, say_and_pause, says,
}
import ./scenes/helpers/relay {
  freeze, receive, reconnect_researcher, send, sign_in_researcher, sleep_until, start_again,
  type_ahead, with_study,
}
import ./scenes/helpers/studies {
  brisk, brisk_with_control, brisk_with_gap, ConditionFile, slow, StudyFile,
}
import ./scenes/helpers/tables {
  balance, events_of, export_of, ExportRow, table_of, timed, TrialRow, trials, volunteers,
}

with scenarios

// ## Outages

test "a shutdown tells the volunteers, and doesn't wait for them" {
  with_study(slow, () => {
    _ = pair("ann", "bo")
    since = checkpoint()
    send_sigterm()
    expect since.exit_codes() == [0] and checkpoint().at - since.at < 1_000
    expect receive("ann") == "* The relay is stopping. Please connect again in a moment.\n"
  })
}

test "an exchange carries on after a power failure" {
  with_study(slow, () => {
    (ann, bo) = pair("ann", "bo")
    ask_ann(slow)
    _ = send("bo", "got it")
    power_loss()
    start([])
    expect rejoin("ann-again", ann) == "you: sort of blue\npartner: sort of?\n"
    _ = send("ann-again", "teal")
    wait(5s)
    expect receive("ann-again") == "partner: ok\npartner: got it\n"
    expect rejoin("bo-again", bo) == "partner: sort of blue\nyou: got it\n"
  })
}

test "a phrase from before a long outage isn't asked about" {
  with_study(slow, () => {
    (ann, _) = pair("ann", "bo")
    _ = send("ann", "sort of")
    power_loss()
    wait(1m)
    start([])
    wait(10s)
    expect rejoin("ann-again", ann) == "you: sort of\n"
  })
}

// Bo's message is held, and then the relay is down for 5 s. Both come back, on new connections.
// Returns when the relay started.
fn interrupt_exchange() -> Moment {
  (ann, bo) = pair("ann", "bo")
  ask_ann(brisk)
  _ = send("bo", "got it")
  kill()
  wait(5s)
  started = start_again()
  expect rejoin("ann-again", ann) == "you: sort of blue\npartner: sort of?\n"
  expect rejoin("bo-again", bo) == "partner: sort of blue\nyou: got it\n"
  started
}

test "an answer is still hidden after an outage that's longer than a message may be held" {
  with_study(brisk_with_gap, () => {
    _ = interrupt_exchange()
    expect send("ann-again", "more like teal") == "you: more like teal\n"
    wait(1s)
    expect receive("ann-again") == "partner: oh ok\npartner: got it\n"
    expect receive("bo-again") == ""
    expect export_of(1)[5].held_ms is some(ms) and ms > 6_000
  })
}

test "with no answer after an outage, a held message waits its whole time again" {
  with_study(brisk_with_gap, () => {
    started = interrupt_exchange()
    sleep_until(started, 2_000)
    expect receive("ann-again") == ""
    sleep_until(started, 3_800)
    expect receive("ann-again") == "partner: got it\n"
  })
}

test "an exchange ends on time if the clock was set back since the relay started" {
  with_study(brisk_with_gap, () => {
    move_clock(-1h)
    _ = pair("ann", "bo")
    ask_ann(brisk)
    _ = send("ann", "teal")
    wait(1s)
    expect receive("ann") == "partner: oh ok\n"
  })
}

type Stop = killed | power_cut | shut_down | shut_down_slowly | frozen

// `up_ms` is how long the relay runs before this outage. That's too short for either wait.
data Outage { up_ms: Int where 0 <= it <= 500, stop: Stop, down_ms: Int where 0 <= it <= 10_000 }
type Outages = List<Outage> where 1 <= it.size <= 3

// Returns when the relay started again.
fn go_through(outage: Outage, stalling_code: Str) -> Moment {
  wait(Duration.from_ms(outage.up_ms))
  match outage.stop {
    :killed => kill()
    :power_cut => power_loss()
    :shut_down => send_sigterm()
    :shut_down_slowly => {
      // A shutdown takes seconds if a connection isn't reading what it's sent.
      _ = write_bytes("stalled", "{stalling_code}\n", 0s)
      wait(100ms)
      send_sigterm()
      close("stalled")
    }
    :frozen => {
      resumes = freeze(2s + Duration.from_ms(outage.down_ms))
      sleep_until(resumes, 0)
      return resumes
    }
  }

  wait(Duration.from_ms(outage.down_ms))
  start_again()
}

type Progress = unanswered | answered | crossed | answered_and_crossed

test "however the relay stops, and however often, an exchange gets whole waits once it starts" (
  progress: Progress,
  outages: Outages,
) {
  with_study(brisk_with_gap, () => {
    _ = pair("ann", "bo")
    ask_ann(brisk)
    (cy, _) = pair("cy", "di")
    _ = send("cy", "{"a".repeat(2_000)}\n".repeat(100))
    if progress is :crossed | :answered_and_crossed { _ = send("bo", "got it") }
    if progress is :answered | :answered_and_crossed { _ = send("ann", "teal") }

    var started = Clock.now()
    for outage in outages { started = go_through(outage, cy) }
    wait(5s)

    rows = export_of(1)
    ending = rows.filter(row => row.event is "acknowledgement" | "released")
    (count, whole_wait) = match progress {
      :unanswered => (0, forever)
      :answered => (1, 1s)
      :crossed => (1, 3s)
      :answered_and_crossed => (2, 1s)
    }

    expect ending.size == count

    // A scene takes up to 60 ms to notice that the relay has started.
    for row in ending {
      expect whole_wait - 60ms <= row.at() - started <= whole_wait + 20ms
    }
  })
}

// ## Freezes

test "an answer that's sent during a freeze, or just after it, is hidden" {
  with_study(brisk, () => {
    _ = pair("ann", "bo")
    ask_ann(brisk)
    expect send("bo", "got it") == "you: got it\n"
    resumes = freeze(5s)
    sleep_until(resumes, each(-4_000, 300))
    type_ahead("ann", "I mean\nmore like teal")
    sleep_until(resumes, 2_000)
    expect receive("ann") == "you: I mean\nyou: more like teal\npartner: oh ok\npartner: got it\n"
    expect receive("bo") == ""
    expect trials() == [
      timed(
        "1,2,TIME,1,hedge,sort of,answered,you: sort of blue,partner: sort of?,<4>,2,"
          + "\"you: I mean\tyou: more like teal\",1,,"
      ),
    ]
    expect export_of(1)[6].held_ms is some(ms) and ms >= 6_000
  })
}

test "with no answer after a freeze, a held message waits its whole time again" {
  with_study(brisk, () => {
    _ = pair("ann", "bo")
    ask_ann(brisk)
    _ = send("bo", "got it")
    resumes = freeze(5s)
    sleep_until(resumes, 2_000)
    expect receive("ann") == ""
    sleep_until(resumes, 3_800)
    expect receive("ann") == "partner: got it\n"
  })
}

test "being idle isn't a freeze" {
  with_study(brisk, () => {
    _ = pair("ann", "bo")
    ask_ann(brisk)
    wait(each(0s, 10s))
    _ = send("bo", "got it")
    wait(3s)
    expect receive("ann") == "partner: got it\n"
    expect export_of(1)[3].held_ms is some(ms) and 3_000 <= ms <= 3_020
  })
}

test "a freeze between two lines of an answer doesn't end it" {
  with_study(brisk, () => {
    _ = pair("ann", "bo")
    ask_ann(brisk)
    expect send("ann", "I mean") == "you: I mean\n"
    sleep_until(freeze(2_500ms), 300)
    expect send("ann", "more like teal") == "you: more like teal\n"
    wait(2s)
    expect receive("ann") == "partner: oh ok\n"
    expect receive("bo") == ""
  })
}

// A freeze begins `after_ms` into a hold of 3 s, and lasts `ms`. Just before it, Cy's message
// starts a save that takes `save_ms`, and any line from `sender` has to wait for that.
data Freeze {
  after_ms: Int where 200 <= it <= 2_950,
  ms: Int where 2_000 <= it <= 6_000,
  save_ms: Int where 0 <= it <= 200,
  sender: Side?,
}

test "whatever the relay is doing when it freezes, an exchange gets whole waits afterward" (
  case: Freeze,
) {
  with_study(brisk, () => {
    _ = pair("cy", "di")
    _ = pair("ann", "bo")
    ask_ann(brisk)
    held = Clock.now()
    _ = send("bo", "got it")
    set_disk_fault(:slow(Duration.from_ms(case.save_ms)))
    sleep_until(held, case.after_ms - 40)
    type_ahead("cy", "hello")
    sleep_until(held, case.after_ms - 20)
    if case.sender is some(side) {
      type_ahead(if side is :a { "ann" } else { "bo" }, "teal")
    }

    sleep_until(held, case.after_ms)
    resumes = freeze(Duration.from_ms(case.ms))
    sleep_until(resumes, 5_000)

    whole_wait = if case.sender is some(:a) { 1s } else { 3s }
    released = export_of(2).first_where(row => row.event == "released")
      else panic("the exchange never ended")
    expect whole_wait - 1ms <= released.at() - resumes
    expect released.at() - resumes <= whole_wait + Duration.from_ms(case.save_ms) + 30ms
  })
}

// The steady clock stands still while a machine sleeps, so all that the relay sees is a later date.
test "an exchange gets whole waits after the machine has been asleep" {
  with_study(brisk, () => {
    wait(5s)
    _ = pair("ann", "bo")
    ask_ann(brisk)
    _ = send("bo", "got it")
    wait(Duration.from_ms(each(0, 300, 600, 2_500)))
    move_clock(each(2s, 5s, 1h))
    woke = Clock.now()
    sleep_until(woke, 2_800)
    expect receive("ann") == ""
    sleep_until(woke, 3_600)
    expect receive("ann") == "partner: got it\n"
  })
}

// Cy keeps the disk busy, so every change waits seconds for its turn.
test "a slow disk isn't a freeze" {
  with_study(StudyFile { ..brisk, max_hold_ms: 10_000 }, () => {
    _ = pair("cy", "di")
    _ = pair("ann", "bo")
    ask_ann(brisk)
    held = Clock.now()
    _ = send("bo", "got it")
    set_disk_fault(:slow(2_200ms))
    type_ahead("cy", "hello\n".repeat(20))
    sleep_until(held, each(5_000, 9_000, 10_500))
    type_ahead("bo", "still there?")
    sleep_until(held, 20_000)
    expect export_of(2).first_where(row => row.event == "released")?.held_ms is some(ms)
      and 10_000 <= ms <= 15_500
  })
}

// ## Volunteers who aren't connected

fn who_is_connected() -> List<Text> { volunteers().map(row => row.connected) }

test "a volunteer who has gone isn't asked, even if they return within the lull" {
  with_study(brisk_with_gap, () => {
    (ann, _) = pair("ann", "bo")
    sent = Clock.now()
    expect send("ann", "sort of red") == "you: sort of red\n"
    close("ann")
    sleep_until(sent, 1_200)
    expect rejoin("ann", ann) == "you: sort of red\n"
    sleep_until(sent, 3_000)
    expect events_of(1) == "said"
    expect balance() == ["hedge,0"]

    _ = send("bo", "hello?")
    expect receive("ann") == "partner: hello?\n"
    expect send("ann", "sort of pink") == "you: sort of pink\n"
    wait(400ms)
    expect receive("ann") == "partner: sort of?\n"
    expect balance() == ["hedge,1"]
  })
}

test "one connection is enough to be asked, even if the partner has none" {
  with_study(brisk_with_gap, () => {
    (ann, _) = pair("ann", "bo")
    _ = rejoin("ann-too", ann)
    _ = send("ann", "sort of red")
    close("ann")
    close("bo")
    wait(500ms)
    expect receive("ann-too") == "you: sort of red\npartner: sort of?\n"
    expect who_is_connected() == ["yes", "no"]
  })
}

test "the researcher can see who is connected, at any stage and after a restart" {
  with_study(slow, () => {
    _ = pair("ann", "bo")
    _ = enroll("cy")
    _ = send("di", invite().code)
    _ = invite()
    expect who_is_connected() == ["yes", "yes", "yes", "yes", "no"]
    expect send("lena", "volunteers").lines()[1]
      == "volunteer,status,agreed_at,conversation,side,connected"

    _ = send("ann", "/end")
    close("cy")
    wait(100ms)
    expect who_is_connected() == ["no", "no", "no", "yes", "no"]

    kill()
    _ = start_again()
    expect who_is_connected() == ["no", "no", "no", "no", "no"]
  })
}

// Each of these opens a connection or closes it, or starts the relay or kills it.
type Switch = speaker | speaker_too | listener | relay
type Switches = List<Switch> where it.size <= 6

// The switches come 1.5 s apart, so the question falls due after the third, with 10 s of lull left.
test "a question is asked and counted exactly if its volunteer is connected when it falls due" (
  is_speaker_a: Bool,
  switches: Switches,
) {
  with_study(slow, () => {
    (speaker, listener) = if is_speaker_a {
      pair("speaker", "listener")
    } else {
      (a, b) = pair("listener", "speaker")
      (b, a)
    }

    sent = Clock.now()
    _ = send("speaker", "sort of")
    var open = Set.of([Switch.speaker, :listener]), is_up = true, was_there = true
    for i, switch in switches {
      sleep_until(sent, 1_500 * (i + 1))
      if switch is :relay {
        if is_up { kill() } else { _ = start_again() }
        is_up = not is_up
        for name in replace(edit open, Set()) { close(name.name) }
      } else if open.swap_remove(switch) {
        close(switch.name)
      } else if is_up {
        _ = rejoin(switch.name, if switch is :listener { listener } else { speaker })
        _ = open.add(switch)
      }

      if i < 3 { was_there = open.has(:speaker) or open.has(:speaker_too) }
    }

    sleep_until(sent, 10_500)
    if not is_up { _ = start_again() }
    _ = rejoin("speaker-later", speaker)
    wait(6s)
    expect events_of(1) == if was_there { "said question" } else { "said" }
    expect balance() == [if was_there { "hedge,1" } else { "hedge,0" }, "vague,0"]
  })
}

// The relay can't act when the question falls due here, and only gets to it 3 s later.
test "a late question still needs its volunteer to be there, and to have been there on time" {
  with_study(slow, () => {
    (ann, _) = pair("ann", "bo")
    _ = send("ann", "sort of")
    set_disk_fault(each(:full, :error))
    (leaves, returns) = each((false, false), (true, false), (true, true))
    if leaves { close("ann") }
    wait(7s)
    if returns { _ = rejoin("ann", ann) }
    wait(1s)
    set_disk_fault(:ok)
    wait(10s)
    expect balance() == [if leaves { "hedge,0" } else { "hedge,1" }, "vague,0"]
  })
}

// ## The table of trials

test "a control's row has what its volunteer said next" {
  with_study(brisk_with_control, () => {
    expect trials() == []
    _ = pair("ann", "bo")
    say_and_pause("ann", "maybe blue")
    _ = send("bo", "which blue?")
    _ = send("ann", "=teal, I think")
    _ = send("ann", "/end")
    expect trials()
      == [timed(`1,2,TIME,1,quiet,maybe,control,you: maybe blue,,,0,,0,<4>,"you: =teal, I think"`)]
  })
}

test "a question's row follows its exchange, and is the same after a restart" {
  with_study(brisk_with_control, () => {
    _ = pair("ann", "bo")
    for text in ["maybe blue", "maybe green"] { say_and_pause("ann", text) }
    say_and_pause("bo", "sort of red")
    _ = send("ann", "ok")
    _ = send("bo", "dark")
    while_open = trials()[1]
    _ = send("bo", "like wine")
    wait(1s)
    expect receive("bo") == "partner: oh ok\npartner: ok\n"
    _ = send("bo", "next one")

    expect while_open == timed(
      "1,5,TIME,2,hedge,sort of,open,you: sort of red,partner: sort of?,<7>,1,you: dark,1,,"
    )
    rows = [
      timed("1,2,TIME,1,quiet,maybe,control,you: maybe blue,,,0,,0,<3>,you: maybe green"),
      timed(
        "1,5,TIME,2,hedge,sort of,answered,you: sort of red,partner: sort of?,<7>,2,"
          + "\"you: dark\tyou: like wine\",1,<11>,you: next one"
      ),
    ]
    expect trials() == rows
    kill()
    _ = start_again()
    expect trials() == rows
  })
}

test "what's said after the next trial isn't a trial's next message" {
  with_study(StudyFile { ..brisk_with_control, min_gap_messages: 2 }, () => {
    ask_after_control()
    _ = send("ann", "held back")
    wait(4s)
    _ = send("ann", "passed on")
    expect trials()[0] == timed("1,2,TIME,1,quiet,maybe,control,you: maybe blue,,,0,,0,,")
  })
}

test "a question is unanswered if its exchange ends with no line captured" {
  with_study(brisk, () => {
    _ = pair("ann", "bo")
    ask_ann(brisk)
    _ = send("bo", "got it")
    wait(3s)
    expect send("ann", "I meant teal") == "partner: got it\nyou: I meant teal\n"
    say_and_pause("bo", "sort of odd")
    _ = send("bo", "/end")
    expect trials() == [
      timed(
        "1,2,TIME,1,hedge,sort of,unanswered,you: sort of blue,partner: sort of?,,0,,1,<5>,"
          + "you: I meant teal"
      ),
      timed("1,7,TIME,2,hedge,sort of,unanswered,you: sort of odd,partner: sort of?,,0,,0,,"),
    ]
  })
}

test "trials are listed by conversation, and one conversation's can be asked for" {
  with_study(brisk_with_control, () => {
    _ = pair("ann", "bo")
    _ = pair("cy", "di")
    say_and_pause("di", "Maybe")
    say_and_pause("ann", "sort of blue")
    question = timed("1,2,TIME,1,hedge,sort of,open,you: sort of blue,partner: sort of?,,0,,0,,")
    control = timed("2,2,TIME,4,quiet,maybe,control,you: Maybe,,,0,,0,,")
    expect trials() == [question, control]
    expect trials("trials 1") == [question] and trials("trials 2") == [control]
    for id in [3, 0, -1] {
      expect send("lena", "trials {id}") == "ERR no such conversation\n"
    }

    for rest in ["x", "1 2"] {
      expect send("lena", "trials {rest}") == "ERR unknown command\n"
    }
  })
}

test "an answered question is no longer open, even if its end leaves no entry" {
  with_study(StudyFile { ..brisk, acknowledgement: none }, () => {
    _ = pair("ann", "bo")
    ask_ann(brisk)
    _ = send("ann", `"teal", really`)
    for outcome in ["open", "answered"] {
      expect trials() == [
        timed(
          "1,2,TIME,1,hedge,sort of,{outcome},you: sort of blue,partner: sort of?,<3>,1,"
            + `"you: ""teal"", really",0,,`
        ),
      ]
      wait(1s)
    }

    expect events_of(1) == "said question answer"
  })
}

test "a trial's durations include an outage" {
  with_study(brisk_with_gap, () => {
    _ = interrupt_exchange()
    _ = send("ann-again", "teal")
    wait(1s)
    _ = send("ann-again", "so")
    expect trials() == [
      timed(
        "1,2,TIME,1,hedge,sort of,answered,you: sort of blue,partner: sort of?,<4>,1,you: teal,1,"
          + "<7>,you: so"
      ),
    ]
  })
}

test "the table shows one moment, however much is said while it's being sent" {
  with_study(brisk, () => {
    _ = pair("ann", "bo")
    ask_ann(brisk)
    for _ in 0..200 { _ = send("ann", "a".repeat(2_000)) }
    _ = pair("cy", "di")
    say_and_pause("cy", "sort of red")
    before = send("lena", "trials")
    expect before.size > 400_000 and before.ends_with(",,0,,0,,\n")

    // Lena doesn't read yet, so the relay has to stop within the first row.
    beginning = write_bytes("lena", "trials\n", 0s).bytes()
    _ = tasks.all(() => send("cy", "dark"), () => send("di", "got it"))
    wait(1s)
    say_and_pause("di", "sort of odd")
    expect (beginning + write_bytes("lena", "", 1s).bytes()).utf8_lossy() == before
    expect table_of<TrialRow>("lena", "trials").map(row => row.outcome)
      == ["answered", "answered", "open"]
  })
}

// ## Replies

test "a reply quotes the partner's latest message, and isn't a change" {
  with_study(brisk, () => {
    _ = pair("ann", "bo")
    says("ann", "is it blue?")
    says("ann", "is it round?")
    says("bo", "hm")
    relays("bo", "/re yes", "[re: is it round?] yes")
    relays("ann", "/re good", "[re: yes] good")
    expect send("ann", "/end") == debrief_of([
      "  you: is it blue?",
      "  you: is it round?",
      "  partner: hm",
      "  partner: [re: is it round?] yes",
      "  you: [re: yes] good",
    ])
    expect receive("bo") == debrief_of([
      "  partner: is it blue?",
      "  partner: is it round?",
      "  you: hm",
      "  you: [re: is it round?] yes",
      "  partner: [re: yes] good",
    ])
    expect events_of(1) == "said said said said said ended"
    expect export_of(1)[3].a_saw == "partner: [re: is it round?] yes"
  })
}

test "a long message is quoted by its first 40 characters" {
  with_study(brisk, () => {
    _ = pair("ann", "bo")
    says("ann", "the tall one beside the window on the left side")
    relays("bo", "/re got it", "[re: the tall one beside the window on the le...] got it")
    forty = "\u{e9}".repeat(40)
    says("ann", forty)
    relays("bo", "/re ok", "[re: {forty}] ok")
    says("ann", "{forty}\u{e9}")
    relays("bo", "/re ok", "[re: {forty}...] ok")
  })
}

test "a reply needs text and something to quote, and only /re makes one" {
  with_study(brisk, () => {
    _ = pair("ann", "bo")
    says("ann", "hi")
    expect send("ann", "/re hello?") == nothing_to_quote
    expect send("ann", "/re") == no_text
    for line in ["/re", "/re   ", " /re \u{3000}"] { expect send("bo", line) == no_text }
    says("bo", "/red")
    says("bo", "/Re yes")
    relays("bo", "  /re /end", "[re: hi] /end")
    expect events_of(1) == "said said said said"
  })
}

test "a reply's text is unchanged, and has to be plain" {
  with_study(brisk, () => {
    _ = pair("ann", "bo")
    says("ann", " hi ")
    relays("bo", "\u{a0}/re  /re ça ] ", "[re:  hi ]  /re ça ] ")
    for line in ["/re a\rb", "/re\tyes", "/re \tyes"] { expect send("bo", line) == not_text }
    expect write_bytes("bo", concat(["/re ", [0xe7], "a\n"]), 1s).bytes() == not_text
    relays("ann", "/re ok", "[re:  /re ça ] ] ok")
  })
}

test "the limit on a message includes its quotation" {
  with_study(brisk, () => {
    _ = pair("ann", "bo")
    says("ann", "hi")
    relays("bo", "/re {"x".repeat(1_991)}", "[re: hi] {"x".repeat(1_991)}")
    expect send("bo", "/re {"x".repeat(each(1_992, 1_997, 5_000))}") == over_limit
    expect receive("ann") == ""
  })
}

test "spaces before /re don't count toward the limit, though they do in any other line" {
  with_study(brisk, () => {
    _ = pair("ann", "bo")
    says("ann", "hi")
    indent = each(" ", "\u{3000}").repeat(each(10, 2_000, 2_001, 9_000))
    longest = "x".repeat(1_991)
    relays("bo", "{indent}/re {longest}", "[re: hi] {longest}")
    for rest in ["/re {longest}x", "/re {longest}{longest}", longest, "/red {longest}"] {
      expect send("bo", "{indent}{rest}") == over_limit
    }

    expect send("bo", "{indent}{" ".repeat(2_000)}\n/re next") == "{over_limit}you: [re: hi] next\n"
    expect send("bo", "{indent}{" ".repeat(2_000)}/end") == over_limit
    expect events_of(1) == "said said said"
  })
}

test "only a reply's own words are searched for phrases" {
  with_study(brisk, () => {
    _ = pair("ann", "bo")
    says("ann", "sort of blue")
    relays("bo", "/re which blue?", "[re: sort of blue] which blue?")
    wait(3s)
    expect receive("ann") == "" and receive("bo") == "" and balance() == ["hedge,0"]
    relays("ann", "/re sort of teal", "[re: which blue?] sort of teal")
    wait(500ms)
    expect receive("ann") == "partner: sort of?\n"
    expect trials() == [
      timed(
        "1,4,TIME,1,hedge,sort of,open,you: [re: which blue?] sort of teal,partner: sort of?,,0,,0,,"
      ),
    ]
  })
}

test "a line that's typed to look like a reply is all its author's own" {
  with_study(brisk, () => {
    _ = pair("ann", "bo")
    says("ann", "[re: x] y")
    relays("bo", "/re z", "[re: [re: x] y] z")
    says("ann", "[re: sort of] hm")
    wait(500ms)
    expect receive("ann") == "partner: sort of?\n"
  })
}

test "a reply is still a reply after a restart" {
  with_study(brisk, () => {
    (ann, bo) = pair("ann", "bo")
    says("ann", "left or right?")
    relays("bo", "/re left", "[re: left or right?] left")
    kill()
    _ = start_again()
    for name in ["ann", "bo"] { close(name) }
    expect rejoin("ann", ann) == "you: left or right?\npartner: [re: left or right?] left\n"
    expect rejoin("bo", bo) == "partner: left or right?\nyou: [re: left or right?] left\n"
    relays("ann", "/re thanks", "[re: left] thanks")
  })
}

test "a reply that races with an exchange's end quotes the question exactly if it's hidden" {
  with_study(brisk, () => {
    (ann, bo) = pair("ann", "bo")
    says("bo", "which?")
    say_and_pause("ann", "sort of")
    answered = Clock.now()
    _ = send("ann", "teal")
    sleep_until(answered, each(980, 1_000, 1_010, 1_020, 1_040))
    simulate(only: [], () => {
      _ = tasks.all(() => send("ann", "/re dark"), () => send("bo", "/re got it"))
      wait(4s)
    })

    (ann_saw, bo_saw) = (rejoin("ann-again", ann), rejoin("bo-again", bo))
    expect not bo_saw.contains("sort of?") and not bo_saw.contains("oh ok")
    expect not bo_saw.contains("teal") and ann_saw.count("] got it\n") == 1
    was_answer = ann_saw.contains("you: [re: sort of?] dark\n")
    expect bo_saw.count("] dark\n") == if was_answer { 0 } else { 1 }
  })
}

test "replies that cross are shown alike to both, and each quotes the line above it" {
  with_study(brisk, () => {
    (ann, bo) = pair("ann", "bo")
    says("ann", "a")
    says("bo", "b")
    simulate(only: [], () => {
      _ = tasks.all(() => send("ann", "/re c"), () => send("bo", "/re d"))
    })

    (ann_saw, bo_saw) = (rejoin("ann-again", ann), rejoin("bo-again", bo))
    if ann_saw.ends_with("d\n") {
      expect ann_saw.ends_with("you: [re: b] c\npartner: [re: c] d\n")
      expect bo_saw.ends_with("partner: [re: b] c\nyou: [re: c] d\n")
    } else {
      expect ann_saw.ends_with("partner: [re: a] d\nyou: [re: d] c\n")
      expect bo_saw.ends_with("you: [re: a] d\npartner: [re: d] c\n")
    }
  })
}

test "replies in an exchange are in the debrief and in trials as they were on the screen" {
  with_study(brisk, () => {
    (ann, bo) = pair("ann", "bo")
    say_and_pause("ann", "sort of blue")
    expect send("bo", "/re got it").ends_with("you: [re: sort of blue] got it\n")
    expect send("ann", "/re teal") == "partner: sort of?\nyou: [re: sort of?] teal\n"
    power_loss()
    _ = start_again()
    wait(2s)
    expect rejoin("ann-again", ann)
      .ends_with("partner: oh ok\npartner: [re: sort of blue] got it\n")
    expect send("ann-again", "/re good") == "you: [re: got it] good\n"
    expect rejoin("bo-again", bo)
      == "partner: sort of blue\nyou: [re: sort of blue] got it\npartner: [re: got it] good\n"

    expect trials() == [
      timed(
        "1,2,TIME,1,hedge,sort of,answered,you: sort of blue,partner: sort of?,<4>,1,"
          + "you: [re: sort of?] teal,1,<7>,you: [re: got it] good"
      ),
    ]
    lines = send("ann-again", "/end")
    expect lines.contains("\n! written by your partner, and held back: [re: sort of blue] got it\n")
    expect lines.contains("\n! written by you, and hidden from your partner: [re: sort of?] teal\n")
    expect lines.contains(" s late: [re: sort of blue] got it\n  you: [re: got it] good\n")
  })
}

// ## The running relay against the model

// A message is sent every two seconds at most. Under these timings, nothing falls due within 200 ms
// of one, unless it's due at once, so the order of events never hangs on a timer's lateness.
const beat = 2_000

const unhurried = Timing {
  min_lull: 2_200,
  max_lull: 5_700,
  answer_pause: 2_400,
  max_hold: 4_600,
  min_gap: 15_000,
}

const timings = [
  unhurried,
  Timing { ..unhurried, answer_pause: 0 },
  Timing { ..unhurried, max_hold: 0 },
  Timing { ..unhurried, min_lull: 0, min_gap: 0 },
]

// Balance is left out, since either conversation may win a race for a condition's last place.
const no_lead_limit = 1_000

// The study that the model has built in.
fn model_study(timing: Timing, has_control: Bool) -> StudyFile {
  thing = ConditionFile { name: "vague", phrases: ["thing"], questions: ["thing?"] }
  StudyFile {
    conditions: [
      ConditionFile { name: "hedge", phrases: ["maybe"], questions: ["maybe?"] },
      if has_control { ConditionFile { ..thing, questions: none, control: true } } else { thing },
    ],
    max_lead: no_lead_limit,
    acknowledgement: "ok",
    min_lull_ms: timing.min_lull,
    max_lull_ms: timing.max_lull,
    answer_pause_ms: timing.answer_pause,
    max_hold_ms: timing.max_hold,
    min_gap_ms: timing.min_gap,
    min_gap_messages: 2,
  }
}

// Volunteers 0 and 1 have conversation 1, and 2 and 3 have conversation 2.
const names = ["ann", "bo", "cy", "di"]

data Turn { who: Int where 0 <= it <= 3, word: Word, is_reply: Bool, beats: Int where 1 <= it <= 3 }
type TimingChoice = Int where 0 <= it <= 3
type Turns = List<Turn> where it.size <= 16

// Only the relay's own timers act here. Returns the number of trials.
fn compare_with_model(timing: Timing, has_control: Bool, turns: [Turn]) -> Int {
  var models = List.filled(2, Model(timing, no_lead_limit, has_control)), trials = 0
  with_study(model_study(timing, has_control), () => {
    _ = pair("ann", "bo")
    _ = pair("cy", "di")
    began = Clock.now()
    var screens = List.filled(4, Text("")), now = 0, lead = 0
    for number, turn in turns {
      text = "{turn.word.name} {number}"
      sleep_until(began, now)
      if not turn.is_reply {
        screens[turn.who].add(send(names[turn.who], text))
        models[turn.who / 2].say(turn.who % 2, text, now)
      } else if models[turn.who / 2].reply(turn.who % 2, text, now) {
        screens[turn.who].add(send(names[turn.who], "/re {text}"))
      } else {
        expect send(names[turn.who], "/re {text}") == nothing_to_quote
      }

      for ms in now..now + turn.beats * beat by 100 {
        for edit model in models { model.tick(ms, edit lead) }
      }

      now += turn.beats * beat
      sleep_until(began, now - 400)
      for who, news in tasks.map(names, name => receive(name)) {
        screens[who].add(news)
        expect screens[who] == models[who / 2].screen(who % 2).map(line => "{line}\n").join("")
      }
    }

    for i, model in models {
      rows = export_of(i + 1)
      check_times(rows, model, began)
      trials += rows.count(row => row.event is "question" | "control")
    }
  })

  trials
}

// A question that waits for the gap is late by as much as the one before it, as well as by its own
// timer's 10 ms, so this allows more than that.
fn check_times(rows: [ExportRow], model: Model, began: Moment) {
  for who in 0..2 {
    saved = rows.filter(row => (if who == 0 { row.a_saw } else { row.b_saw }) != "")
    wanted = model.lines.filter(line => line.who == who)
    expect saved.size == wanted.size
    for i, line in wanted { expect 0 <= (saved[i].at() - began).ms() - line.at <= 100 }
  }
}

test "the running relay shows what the model does, when it does" (
  choice: TimingChoice,
  has_control: Bool,
  turns: Turns,
) {
  _ = compare_with_model(timings[choice], has_control, turns)
}

test "they agree over a long session with many trials" {
  seed = each(0..4)
  var rng = random.new(seed)
  turns = List.filled_by(100, _ => Turn {
    who: rng.below(4),
    word: Word.all[rng.below(3)],
    is_reply: rng.below(3) == 0,
    beats: 1 + rng.below(3),
  })

  expect compare_with_model(timings[seed], each(false, true), turns) >= 10
}

// ## Failures

// This runs many times, with a crash, a power loss or a bad disk at each write in turn.
test "whatever fails in an exchange, it stays hidden and a confirmed message arrives once" {
  with_study(slow, () => {
    (ann, bo) = pair("ann", "bo")
    _ = send("ann", "sort of")
    (crossing_reply, answer_reply) = simulate(() => {
      wait(5s)
      replies = (send("bo", "got it"), send("ann", "teal"))
      wait(6s)
      replies
    })

    wait(2m)
    ann_saw = rejoin("ann-again", ann)
    bo_saw = rejoin("bo-again", bo)
    expect not bo_saw.contains("sort of?") and not bo_saw.contains("partner: ok")

    was_asked = ann_saw.contains("partner: sort of?\n")
    was_answer = ann_saw.contains("partner: sort of?\nyou: teal\n")
    expect bo_saw.count("partner: teal\n")
      == if was_answer { 0 } else { ann_saw.count("you: teal\n") }
    expect ann_saw.count("partner: got it\n") == bo_saw.count("you: got it\n")
    if crossing_reply.contains("you: got it\n") { expect bo_saw.count("you: got it\n") == 1 }
    if answer_reply.contains("you: teal\n") { expect ann_saw.count("you: teal\n") == 1 }

    sign_in_researcher("lena-again")
    expect send("lena-again", "balance").contains("hedge,{if was_asked { 1 } else { 0 }}\n")
    expect table_of<TrialRow>("lena-again", "trials").size == if was_asked { 1 } else { 0 }
  })
}

test "whatever fails around a control, it's counted at most once and changes no screen" {
  with_study(brisk_with_control, () => {
    (ann, bo) = pair("ann", "bo")
    _ = send("ann", "maybe blue")
    simulate(() => wait(1s))

    wait(2m)
    expect rejoin("ann-again", ann) == "you: maybe blue\n"
    expect rejoin("bo-again", bo) == "partner: maybe blue\n"
    reconnect_researcher()
    count = trials().size
    expect events_of(1) == ["said", "said control"][count]
    expect balance() == ["hedge,0", "quiet,{count}"]
  })
}
