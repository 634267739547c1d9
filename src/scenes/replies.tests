// Replies, which quote the partner's latest message.
import tasks
import server/scenarios { close, kill, power_loss, wait, write_bytes }
import ./helpers/notices { debrief_of, no_text, not_text, nothing_to_quote, over_limit }
import ./helpers/people { pair, rejoin, relays, say_and_pause, says }
import ./helpers/relay { receive, send, sleep_until, start_again, with_study }
import ./helpers/studies { brisk }
import ./helpers/tables { balance, events_of, export_of, timed, trials }

with scenarios

test "a reply quotes the partner's latest message, and isn't a change" {
  with_study(brisk, () => {
    _ = pair("ann", "bo")
    says("ann", "is it blue?")
    says("ann", "is it round?")
    says("bo", "hm")
    relays("bo", "/re yes", "[re: is it round?] yes")
    relays("ann", "/re good", "[re: yes] good")
    expect send("ann", "/end") == debrief_of([
      "  you: is it blue?",
      "  you: is it round?",
      "  partner: hm",
      "  partner: [re: is it round?] yes",
      "  you: [re: yes] good",
    ])
    expect receive("bo") == debrief_of([
      "  partner: is it blue?",
      "  partner: is it round?",
      "  you: hm",
      "  you: [re: is it round?] yes",
      "  partner: [re: yes] good",
    ])
    expect events_of(1) == "said said said said said ended"
    expect export_of(1)[3].a_saw == "partner: [re: is it round?] yes"
  })
}

test "a long message is quoted by its first 40 characters" {
  with_study(brisk, () => {
    _ = pair("ann", "bo")
    says("ann", "the tall one beside the window on the left side")
    relays("bo", "/re got it", "[re: the tall one beside the window on the le...] got it")
    forty = "\u{e9}".repeat(40)
    says("ann", forty)
    relays("bo", "/re ok", "[re: {forty}] ok")
    says("ann", "{forty}\u{e9}")
    relays("bo", "/re ok", "[re: {forty}...] ok")
  })
}

test "a reply needs text and something to quote, and only /re makes one" {
  with_study(brisk, () => {
    _ = pair("ann", "bo")
    says("ann", "hi")
    expect send("ann", "/re hello?") == nothing_to_quote
    expect send("ann", "/re") == no_text
    for line in ["/re", "/re   ", " /re \u{3000}"] { expect send("bo", line) == no_text }
    says("bo", "/red")
    says("bo", "/Re yes")
    relays("bo", "  /re /end", "[re: hi] /end")
    expect events_of(1) == "said said said said"
  })
}

test "a reply's text is unchanged, and has to be plain" {
  with_study(brisk, () => {
    _ = pair("ann", "bo")
    says("ann", " hi ")
    relays("bo", "\u{a0}/re  /re ça ] ", "[re:  hi ]  /re ça ] ")
    for line in ["/re a\rb", "/re\tyes", "/re \tyes"] { expect send("bo", line) == not_text }
    expect write_bytes("bo", concat(["/re ", [0xe7], "a\n"]), 1s).bytes() == not_text
    relays("ann", "/re ok", "[re:  /re ça ] ] ok")
  })
}

test "the limit on a message includes its quotation" {
  with_study(brisk, () => {
    _ = pair("ann", "bo")
    says("ann", "hi")
    relays("bo", "/re {"x".repeat(1_991)}", "[re: hi] {"x".repeat(1_991)}")
    expect send("bo", "/re {"x".repeat(each(1_992, 1_997, 5_000))}") == over_limit
    expect receive("ann") == ""
  })
}

test "spaces before /re don't count toward the limit, though they do in any other line" {
  with_study(brisk, () => {
    _ = pair("ann", "bo")
    says("ann", "hi")
    indent = each(" ", "\u{3000}").repeat(each(10, 2_000, 2_001, 9_000))
    longest = "x".repeat(1_991)
    relays("bo", "{indent}/re {longest}", "[re: hi] {longest}")
    for rest in ["/re {longest}x", "/re {longest}{longest}", longest, "/red {longest}"] {
      expect send("bo", "{indent}{rest}") == over_limit
    }

    expect send("bo", "{indent}{" ".repeat(2_000)}\n/re next") == "{over_limit}you: [re: hi] next\n"
    expect send("bo", "{indent}{" ".repeat(2_000)}/end") == over_limit
    expect events_of(1) == "said said said"
  })
}

test "a /re with no text is too long after 2,000 spaces, unless a plain space follows it" {
  with_study(brisk, () => {
    _ = pair("ann", "bo")
    for rest in ["/re", "/re\t", "/re\u{3000} "] {
      expect send("ann", " {rest}") == no_text
      expect send("ann", "{" ".repeat(2_000)}{rest}") == over_limit
    }

    expect send("ann", "{" ".repeat(2_000)}/re \t") == no_text
  })
}

test "only a reply's own words are searched for phrases" {
  with_study(brisk, () => {
    _ = pair("ann", "bo")
    says("ann", "sort of blue")
    relays("bo", "/re which blue?", "[re: sort of blue] which blue?")
    wait(3s)
    expect receive("ann") == "" and receive("bo") == "" and balance() == ["hedge,0"]
    relays("ann", "/re sort of teal", "[re: which blue?] sort of teal")
    wait(500ms)
    expect receive("ann") == "partner: sort of?\n"
    expect trials() == [
      timed(
        "1,4,TIME,1,hedge,sort of,open,you: [re: which blue?] sort of teal,partner: sort of?,,0,,0,,"
      ),
    ]
  })
}

test "a line that's typed to look like a reply is all its author's own" {
  with_study(brisk, () => {
    _ = pair("ann", "bo")
    says("ann", "[re: x] y")
    relays("bo", "/re z", "[re: [re: x] y] z")
    says("ann", "[re: sort of] hm")
    wait(500ms)
    expect receive("ann") == "partner: sort of?\n"
  })
}

test "a reply is still a reply after a restart" {
  with_study(brisk, () => {
    (ann, bo) = pair("ann", "bo")
    says("ann", "left or right?")
    relays("bo", "/re left", "[re: left or right?] left")
    kill()
    _ = start_again()
    for name in ["ann", "bo"] { close(name) }
    expect rejoin("ann", ann) == "you: left or right?\npartner: [re: left or right?] left\n"
    expect rejoin("bo", bo) == "partner: left or right?\nyou: [re: left or right?] left\n"
    relays("ann", "/re thanks", "[re: left] thanks")
  })
}

test "a reply that races with an exchange's end quotes the question exactly if it's hidden" {
  with_study(brisk, () => {
    (ann, bo) = pair("ann", "bo")
    says("bo", "which?")
    say_and_pause("ann", "sort of")
    answered = Clock.now()
    _ = send("ann", "teal")
    sleep_until(answered, each(980, 1_000, 1_010, 1_020, 1_040))
    simulate(only: [], () => {
      _ = tasks.all(() => send("ann", "/re dark"), () => send("bo", "/re got it"))
      wait(4s)
    })

    (ann_saw, bo_saw) = (rejoin("ann-again", ann), rejoin("bo-again", bo))
    expect not bo_saw.contains("sort of?") and not bo_saw.contains("oh ok")
    expect not bo_saw.contains("teal") and ann_saw.count("] got it\n") == 1
    was_answer = ann_saw.contains("you: [re: sort of?] dark\n")
    expect bo_saw.count("] dark\n") == if was_answer { 0 } else { 1 }
  })
}

test "replies that cross are shown alike to both, and each quotes the line above it" {
  with_study(brisk, () => {
    (ann, bo) = pair("ann", "bo")
    says("ann", "a")
    says("bo", "b")
    simulate(only: [], () => {
      _ = tasks.all(() => send("ann", "/re c"), () => send("bo", "/re d"))
    })

    (ann_saw, bo_saw) = (rejoin("ann-again", ann), rejoin("bo-again", bo))
    if ann_saw.ends_with("d\n") {
      expect ann_saw.ends_with("you: [re: b] c\npartner: [re: c] d\n")
      expect bo_saw.ends_with("partner: [re: b] c\nyou: [re: c] d\n")
    } else {
      expect ann_saw.ends_with("partner: [re: a] d\nyou: [re: d] c\n")
      expect bo_saw.ends_with("you: [re: a] d\npartner: [re: d] c\n")
    }
  })
}

test "replies in an exchange are in the debrief and in trials as they were on the screen" {
  with_study(brisk, () => {
    (ann, bo) = pair("ann", "bo")
    say_and_pause("ann", "sort of blue")
    expect send("bo", "/re got it").ends_with("you: [re: sort of blue] got it\n")
    expect send("ann", "/re teal") == "partner: sort of?\nyou: [re: sort of?] teal\n"
    power_loss()
    _ = start_again()
    wait(2s)
    expect rejoin("ann-again", ann)
      .ends_with("partner: oh ok\npartner: [re: sort of blue] got it\n")
    expect send("ann-again", "/re good") == "you: [re: got it] good\n"
    expect rejoin("bo-again", bo)
      == "partner: sort of blue\nyou: [re: sort of blue] got it\npartner: [re: got it] good\n"

    expect trials() == [
      timed(
        "1,2,TIME,1,hedge,sort of,answered,you: sort of blue,partner: sort of?,<4>,1,"
          + "you: [re: sort of?] teal,1,<7>,you: [re: got it] good"
      ),
    ]
    lines = send("ann-again", "/end")
    expect lines.contains("\n! written by your partner, and held back: [re: sort of blue] got it\n")
    expect lines.contains("\n! written by you, and hidden from your partner: [re: sort of?] teal\n")
    expect lines.contains(" s late: [re: sort of blue] got it\n  you: [re: got it] good\n")
  })
}
