// A trial goes only to a volunteer who is connected.
import server/scenarios { close, kill, set_disk_fault, wait }
import ./helpers/people { enroll, invite, pair, rejoin }
import ./helpers/relay { receive, send, sleep_until, start_again, with_study }
import ./helpers/studies { brisk_with_gap, slow }
import ./helpers/tables { balance, events_of, volunteers }

with scenarios

fn who_is_connected() -> List<Text> { volunteers().map(row => row.connected) }

test "a volunteer who has gone isn't asked, even if they return within the lull" {
  with_study(brisk_with_gap, () => {
    (ann, _) = pair("ann", "bo")
    sent = Clock.now()
    expect send("ann", "sort of red") == "you: sort of red\n"
    close("ann")
    sleep_until(sent, 1_200)
    expect rejoin("ann", ann) == "you: sort of red\n"
    sleep_until(sent, 3_000)
    expect events_of(1) == "said"
    expect balance() == ["hedge,0"]

    _ = send("bo", "hello?")
    expect receive("ann") == "partner: hello?\n"
    expect send("ann", "sort of pink") == "you: sort of pink\n"
    wait(400ms)
    expect receive("ann") == "partner: sort of?\n"
    expect balance() == ["hedge,1"]
  })
}

test "one connection is enough to be asked, even if the partner has none" {
  with_study(brisk_with_gap, () => {
    (ann, _) = pair("ann", "bo")
    _ = rejoin("ann-too", ann)
    _ = send("ann", "sort of red")
    close("ann")
    close("bo")
    wait(500ms)
    expect receive("ann-too") == "you: sort of red\npartner: sort of?\n"
    expect who_is_connected() == ["yes", "no"]
  })
}

test "the researcher can see who is connected, at any stage and after a restart" {
  with_study(slow, () => {
    _ = pair("ann", "bo")
    _ = enroll("cy")
    _ = send("di", invite().code)
    _ = invite()
    expect who_is_connected() == ["yes", "yes", "yes", "yes", "no"]
    expect send("lena", "volunteers").lines()[1]
      == "volunteer,status,agreed_at,conversation,side,connected"

    _ = send("ann", "/end")
    close("cy")
    wait(100ms)
    expect who_is_connected() == ["no", "no", "no", "yes", "no"]

    kill()
    _ = start_again()
    expect who_is_connected() == ["no", "no", "no", "no", "no"]
  })
}

// Each of these opens a connection or closes it, or starts the relay or kills it.
type Switch = speaker | speaker_too | listener | relay
type Switches = List<Switch> where it.size <= 6

// The switches come 1.5 s apart, so the question falls due after the third, with 10 s of lull left.
test "a question is asked and counted exactly if its volunteer is connected when it falls due" (
  is_speaker_a: Bool,
  switches: Switches,
) {
  with_study(slow, () => {
    (speaker, listener) = if is_speaker_a {
      pair("speaker", "listener")
    } else {
      (a, b) = pair("listener", "speaker")
      (b, a)
    }

    sent = Clock.now()
    _ = send("speaker", "sort of")
    var open = Set.of([Switch.speaker, :listener]), is_up = true, was_there = true
    for i, switch in switches {
      sleep_until(sent, 1_500 * (i + 1))
      if switch is :relay {
        if is_up { kill() } else { _ = start_again() }
        is_up = not is_up
        for name in replace(edit open, Set()) { close(name.name) }
      } else if open.swap_remove(switch) {
        close(switch.name)
      } else if is_up {
        _ = rejoin(switch.name, if switch is :listener { listener } else { speaker })
        _ = open.add(switch)
      }

      if i < 3 { was_there = open.has(:speaker) or open.has(:speaker_too) }
    }

    sleep_until(sent, 10_500)
    if not is_up { _ = start_again() }
    _ = rejoin("speaker-later", speaker)
    wait(6s)
    expect events_of(1) == if was_there { "said question" } else { "said" }
    expect balance() == [if was_there { "hedge,1" } else { "hedge,0" }, "vague,0"]
  })
}

// The relay can't act when the question falls due here, and only gets to it 3 s later.
test "a late question still needs its volunteer to be there, and to have been there on time" {
  with_study(slow, () => {
    (ann, _) = pair("ann", "bo")
    _ = send("ann", "sort of")
    set_disk_fault(each(:full, :error))
    (leaves, returns) = each((false, false), (true, false), (true, true))
    if leaves { close("ann") }
    wait(7s)
    if returns { _ = rejoin("ann", ann) }
    wait(1s)
    set_disk_fault(:ok)
    wait(10s)
    expect balance() == [if leaves { "hedge,0" } else { "hedge,1" }, "vague,0"]
  })
}
