// Agreeing, and what a volunteer is sent until they're paired.
import server/scenarios { set_disk_fault, wait, write_bytes }
import ./helpers/notices { consent, no_partner, prompt, thanks, welcome }
import ./helpers/people { enroll, invite, pair, say_and_pause }
import ./helpers/relay { last_words, receive, send, with_study }
import ./helpers/studies { brisk, brisk_with_control, hedge, quiet, slow, StudyFile }
import ./helpers/tables { events_of }

with scenarios

test "only /agree gives consent, and it's remembered" {
  with_study(slow, () => {
    code = invite().code
    _ = send("ann", code)
    expect send("ann", each("yes", "", "/agree not")).starts_with("* Type /agree")
    expect send("ann", "/agree").starts_with("* Thank you for agreeing.")
    expect send("ann-again", code).starts_with("{welcome}* You are volunteer 1.\n* Thank you")
  })
}

test "/end disconnects a volunteer who hasn't agreed, and their later lines aren't read" {
  with_study(slow, () => {
    _ = send("ann", invite().code)
    expect write_bytes("ann", "/end\n/agree\n", 1s).is_closed()
    expect send("lena", "volunteers").ends_with("1,invited,,,,no\n")
  })
}

// ## Before pairing

test "other people's trials don't repeat the consent prompt" {
  is_control = each(false, true)
  with_study(StudyFile { ..brisk, conditions: [if is_control { quiet } else { hedge }] }, () => {
    _ = pair("ann", "bo")
    cy = invite().code
    expect send("cy", cy) == "{welcome}* You are volunteer 3.\n{consent}"
    say_and_pause("ann", "sort of blue")
    say_and_pause("ann", "teal")
    _ = send("ann", "/end")
    expect events_of(1)
      == if is_control {
        "said control said ended"
      } else {
        "said question answer acknowledgement ended"
      }

    expect receive("cy") == ""

    expect send("cy", "yes") == prompt
    expect send("cy-too", "{cy}\n/agree").ends_with("{consent}{thanks}")
    expect receive("cy") == thanks
  })
}

// What Ann, Bo, the researcher or a newcomer may do.
type Doing = ann_hedges | bo_is_vague | ann_talks | bo_replies | pause | join | leave | finish
type Doings = List<Doing> where it.size <= 10

test "until a volunteer is paired, they're sent nothing for what other people do" (doings: Doings) {
  with_study(brisk_with_control, () => {
    _ = pair("ann", "bo")
    _ = send("reading", invite().code)
    _ = enroll("waiting")
    code = enroll("gone").code
    _ = last_words("gone", "/end\n")
    _ = send("returned", code)
    _ = write_bytes("typing", "{invite().code}\n/agr", 1s)

    for i, doing in doings {
      match doing {
        :ann_hedges => _ = send("ann", "sort of blue")
        :bo_is_vague => _ = send("bo", "maybe")
        :ann_talks => _ = send("ann", "teal")
        :bo_replies => _ = send("bo", "/re got it")
        :pause => wait(1_500ms)
        :join => _ = pair("a{i}", "b{i}")
        :leave => _ = send("c{i}", "{invite().code}\n/agree\n/end")
        :finish => _ = send("lena", "end 1")
      }
    }

    wait(4s)
    for name in ["reading", "waiting", "returned", "typing"] { expect receive(name) == "" }
    expect send("typing", "ee") == thanks
  })
}

test "each line at the consent prompt gets the prompt once, on its own connection" {
  with_study(slow, () => {
    code = invite().code
    for name in ["cy", "cy-too"] { _ = send(name, code) }
    line = each("yes", "", "a\tb", "a".repeat(2_001), "/agree")
    if line == "/agree" { set_disk_fault(:full) }
    reply = send("cy", line)
    expect reply.ends_with(prompt) and reply.count(prompt) == 1
    expect receive("cy-too") == ""
  })
}

test "before pairing, /re is treated as a message is" {
  with_study(slow, () => {
    line = each("/re", "/re yes")
    _ = send("ann", invite().code)
    expect send("ann", line) == prompt
    _ = send("ann", "/agree")
    expect send("ann", line) == no_partner
  })
}
