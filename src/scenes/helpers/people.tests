// What the researcher, Lena, does with volunteers, and what they do.
import server/scenarios { wait }
import ./notices { paired }
import ./relay { receive, send, sleep_until }
import ./studies { slow, StudyFile }

// ## Joining

pub data Invitation { number: Text, code: Text }

pub fn invite() -> Invitation {
  reply = send("lena", "invite")
  ["OK", number, code] = reply.words().list() else panic("nobody was invited")
  Invitation { number, code }
}

// Invites a volunteer, who signs in on the named connection and agrees.
pub fn enroll(connection: Str) -> Invitation {
  invitation = invite()
  _ = send(connection, "{invitation.code}\n/agree")
  invitation
}

// Starts a conversation on two new connections, and returns the volunteers' codes.
pub fn pair(a: Str, b: Str) -> (Text, Text) {
  (first, second) = (enroll(a), enroll(b))
  expect send("lena", "pair {first.number} {second.number}").starts_with("OK ")
  expect receive(a) == paired and receive(b) == paired
  (first.code, second.code)
}

// Signs in on a new connection, and returns what's shown of the conversation.
pub fn rejoin(connection: Str, code: Str) -> Text {
  reply = send(connection, code)
  reply.cut_text(paired).1 else panic("the volunteer has no partner")
}

// ## Talking

// Ann or Bo types `line`, and both of them are shown `message`.
pub fn relays(sender: Str, line: Str, message: Str) {
  expect send(sender, line) == "you: {message}\n"
  expect receive(if sender == "ann" { "bo" } else { "ann" }) == "partner: {message}\n"
}

pub fn says(sender: Str, message: Str) { relays(sender, message, message) }

// Sends a message, and lets a second pass.
pub fn say_and_pause(connection: Str, text: Str) {
  sent = Clock.now()
  expect send(connection, text).ends_with("you: {text}\n")
  sleep_until(sent, 1_000)
}

// Ann uses a phrase in her conversation with Bo, and is asked about it after this study's lull.
pub fn ask_ann(study: StudyFile) {
  says("ann", "sort of blue")
  wait(Duration.from_ms(study.min_lull_ms))
  expect receive("ann") == "partner: sort of?\n"
}

// Under the slow study, Ann answers a question while Bo's message is held.
pub fn have_exchange() {
  ask_ann(slow)
  _ = send("bo", "got it")
  _ = send("ann", `"teal", really`)
  wait(5s)
  _ = receive("ann")
}

// Under a gap of two messages, Ann gets a control, and Bo is asked about his second message.
pub fn ask_after_control() {
  _ = pair("ann", "bo")
  say_and_pause("ann", "maybe blue")
  say_and_pause("bo", "sort of red")
  expect receive("bo") == ""
  say_and_pause("bo", "sort of pink")
  expect receive("bo") == "partner: sort of?\n"
}

pub type Stage = invited | waiting | talking | asked | held_back

// Brings Ann to this stage on the connection "ann", under the slow study, and returns her code.
pub fn reach(stage: Stage) -> Text {
  if stage is :waiting { return enroll("ann").code }
  if stage is :invited {
    code = invite().code
    _ = send("ann", code)
    return code
  }

  (ann, _) = pair("ann", "bo")
  if stage is :asked { ask_ann(slow) }
  if stage is :held_back {
    _ = send("bo", "sort of")
    wait(5s)
    _ = send("ann", "got it")
  }

  ann
}
