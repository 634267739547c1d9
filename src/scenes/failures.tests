// Crashes, power losses and bad disks, at each write in turn.
import server/scenarios { wait }
import ./helpers/people { pair, rejoin }
import ./helpers/relay { reconnect_researcher, send, sign_in_researcher, with_study }
import ./helpers/studies { brisk_with_control, slow }
import ./helpers/tables { balance, events_of, table_of, TrialRow, trials }

with scenarios

// This runs many times, with a crash, a power loss or a bad disk at each write in turn.
test "whatever fails in an exchange, it stays hidden and a confirmed message arrives once" {
  with_study(slow, () => {
    (ann, bo) = pair("ann", "bo")
    _ = send("ann", "sort of")
    (crossing_reply, answer_reply) = simulate(() => {
      wait(5s)
      replies = (send("bo", "got it"), send("ann", "teal"))
      wait(6s)
      replies
    })

    wait(2m)
    ann_saw = rejoin("ann-again", ann)
    bo_saw = rejoin("bo-again", bo)
    expect not bo_saw.contains("sort of?") and not bo_saw.contains("partner: ok")

    was_asked = ann_saw.contains("partner: sort of?\n")
    was_answer = ann_saw.contains("partner: sort of?\nyou: teal\n")
    expect bo_saw.count("partner: teal\n")
      == if was_answer { 0 } else { ann_saw.count("you: teal\n") }
    expect ann_saw.count("partner: got it\n") == bo_saw.count("you: got it\n")
    if crossing_reply.contains("you: got it\n") { expect bo_saw.count("you: got it\n") == 1 }
    if answer_reply.contains("you: teal\n") { expect ann_saw.count("you: teal\n") == 1 }

    sign_in_researcher("lena-again")
    expect send("lena-again", "balance").contains("hedge,{if was_asked { 1 } else { 0 }}\n")
    expect table_of<TrialRow>("lena-again", "trials").size == if was_asked { 1 } else { 0 }
  })
}

test "whatever fails around a control, it's counted at most once and changes no screen" {
  with_study(brisk_with_control, () => {
    (ann, bo) = pair("ann", "bo")
    _ = send("ann", "maybe blue")
    simulate(() => wait(1s))

    wait(2m)
    expect rejoin("ann-again", ann) == "you: maybe blue\n"
    expect rejoin("bo-again", bo) == "partner: maybe blue\n"
    reconnect_researcher()
    count = trials().size
    expect events_of(1) == ["said", "said control"][count]
    expect balance() == ["hedge,0", "quiet,{count}"]
  })
}
