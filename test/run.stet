// Tries the built relay on real sockets and a real clock: many conversations at once, the largest
// one and the longest answer that it allows, and a relay that's frozen, crowded or short of memory.
// It starts in an empty folder, with the program's path in PROGRAM and a free port in PORT.
import codec
import error
import exec
import io
import net
import settings
import tasks
import server/listener { Connection }

const study = """
  \{
    "consent": ["Messages may be altered."],
    "conditions": [\{"name": "hedge", "phrases": ["sort of"], "questions": ["\{phrase}?"]}],
    "acknowledgement": "ok",
    "pace": \{
      "min_lull_ms": 200, "max_lull_ms": 60000, "answer_pause_ms": 2000,
      "max_hold_ms": 600000, "min_gap_ms": 60000, "min_gap_messages": 2
    }
  }
  """

unique type Client { socket: net.Conn, connection: Connection }

fn Client.new(port: net.Port) -> Client {
  socket = net.connect("127.0.0.1", port)
  connection = listener.wrap_outgoing(socket.id(), 60s)
  var client = Client { socket, connection }
  client.check_next("* Welcome. Please type your code.")
  client
}

fn Client.send(edit self, line: Str) { @connection.send("{line}\n") }
fn Client.receive(edit self) -> Text { @connection.read_line(10_000).utf8_lossy() }

fn Client.skip_to(edit self, start: Str) {
  while not @receive().starts_with(start) {}
}

fn Client.check_next(edit self, wanted: Str) {
  line = @receive()
  if line != wanted {
    panic("expected {wanted.first_bytes(60)}, but got {line.first_bytes(60)}")
  }
}

fn Client.say(edit self, text: Str) {
  @send(text)
  @check_next("you: {text}")
}

fn researcher(port: net.Port, token: Str) -> Client {
  var client = Client(port)
  client.send("researcher {token}")
  client.check_next("OK")
  client
}

// Returns a new volunteer's number and code.
fn invite(edit lena: Client) -> (Text, Text) {
  lena.send("invite")
  reply = lena.receive()
  ["OK", id, code] = reply.words().list() else panic("nobody was invited")
  (id, code)
}

fn sign_in(port: net.Port, code: Str) -> Client {
  var client = Client(port)
  client.send(code)
  client
}

fn agree(port: net.Port, code: Str) -> Client {
  var client = sign_in(port, code)
  client.send("/agree")
  client.skip_to("* Thank you for agreeing")
  client
}

fn enroll(port: net.Port, edit lena: Client) -> (Text, Client) {
  (id, code) = invite(edit lena)
  (id, agree(port, code))
}

// Returns a new conversation's number, and its volunteers.
fn pair(port: net.Port, token: Str) -> (Text, Client, Client) {
  var lena = researcher(port, token)
  var ann = enroll(port, edit lena), bo = enroll(port, edit lena)
  lena.send("pair {ann.0} {bo.0}")
  reply = lena.receive()
  ann.1.skip_to("* You have a partner")
  bo.1.skip_to("* You have a partner")
  (reply.trim_prefix("OK "), take ann.1, take bo.1)
}

// Runs `talk` with a new pair of volunteers, and returns their conversation's number.
fn with_pair(
  port: net.Port,
  token: Str,
  talk: fn(edit Client, edit Client) fails listener.EndReason,
) -> Text {
  var paired = pair(port, token)
  talk(edit paired.1, edit paired.2)
  paired.0
}

fn have_exchange(edit ann: Client, edit bo: Client) {
  ann.say("it's sort of blue")
  bo.check_next("partner: it's sort of blue")
  ann.check_next("partner: sort of?")
  bo.say("got it")
  ann.say("teal")
  ann.check_next("partner: ok")
  ann.check_next("partner: got it")
  ann.send("/end")
  if not bo.receive().starts_with("* The conversation is over") { panic("the exchange leaked") }
}

fn fill_record(edit ann: Client, edit bo: Client) {
  longest = "word ".repeat(400)
  for _ in 0..10_000 {
    ann.say(longest)
    bo.check_next("partner: {longest}")
  }

  bo.skip_to("* The conversation is over")
  for _ in 0..10_000 { bo.check_next("  partner: {longest}") }
}

// The record's last message is the longest reply, and quotes its first.
fn reply_to_first(edit ann: Client, edit bo: Client) {
  bo.say("hi")
  ann.check_next("partner: hi")
  for _ in 0..9_998 { ann.say("word ".repeat(400)) }
  ann.send("{" ".repeat(1_000_000)}/re {"x".repeat(1_991)}")
  ann.check_next("you: [re: hi] {"x".repeat(1_991)}")
  bo.skip_to("partner: [re: hi] {"x".repeat(1_991)}")
  bo.skip_to("* The conversation is over")
}

fn try_many_and_largest(port: net.Port, token: Str) {
  _ = tasks.map_index(50, _ => with_pair(port, token, have_exchange))
  largest = with_pair(port, token, fill_record)
  _ = with_pair(port, token, reply_to_first)

  var lena = researcher(port, token)
  lena.send("balance\nexport {largest}")
  for line in ["OK 2", "condition,questions", "hedge,50", "OK 10002"] { lena.check_next(line) }
  lena.skip_to("{largest},10001,")
  lena.send("trials")
  lena.check_next("OK 51")
  lena.skip_to("conversation,")
  for id in 1..=50 {
    row = lena.receive()
    if not (row.starts_with("{id},2,") and row.ends_with(",1,you: teal,1,,")) {
      panic("a trial's row is wrong: {row}")
    }
  }
}

// Ann's answer takes up the rest of the record.
fn answer_at_length(edit ann: Client, edit _bo: Client) {
  ann.say("it's sort of blue")
  ann.check_next("partner: sort of?")
  for _ in 0..9_998 { ann.say(`"`.repeat(2_000)) }
  ann.skip_to("* The conversation is over")
}

// The row is 40 MB, which wouldn't fit in the relay's memory beside the record.
fn try_longest_answer(port: net.Port, token: Str) {
  _ = with_pair(port, token, answer_at_length)
  var lena = researcher(port, token)
  lena.send("trials")
  lena.check_next("OK 2")
  lena.skip_to("conversation,")
  row = lena.connection.read_line(50_000_000).utf8_lossy()
  answer = List.filled(9_998, "you: {`""`.repeat(2_000)}").join("\t")
  if not row.ends_with(",9998,\"{answer}\",0,,") { panic("the answer isn't whole") }
}

// Repeats `text` until it's refused 30 times in a row. Returns false if the record fills up first.
fn repeat_until_refused(edit ann: Client, text: Str) -> Bool {
  var refusals = 0
  for _ in 0..9_999 {
    ann.send(text)
    refusals = if ann.receive() == "* Sorry, that didn't go through." { refusals + 1 } else { 0 }
    if refusals == 30 { return true }
  }

  false
}

fn fill_memory(port: net.Port, token: Str) {
  var talkers = List<Client>()
  for _ in 0..12 {
    (_, ann, _) = pair(port, token)
    talkers.push(ann)
  }

  // Short messages take up the last of the room.
  for text in ["word ".repeat(400), "a"] {
    loop {
      var ann = talkers.pop() else panic("memory wasn't filled")
      if repeat_until_refused(edit ann, text) { break }
    }
  }
}

// Ann is asked a question, and 180 KB of Bo's messages are held.
fn hold_messages(edit ann: Client, edit bo: Client) {
  ann.say("it's sort of blue")
  bo.check_next("partner: it's sort of blue")
  ann.check_next("partner: sort of?")
  for _ in 0..90 { bo.say("word ".repeat(400)) }
}

// Keeps Ann's exchange open until memory is full.
fn answer_while_filling(edit ann: Client, port: net.Port, token: Str) {
  tasks.cancel_when(
    () => {
      while tasks.sleep(100ms) is :woke { tasks.uncanceled(10s, () => ann.send("teal")) }
    },
    () => fill_memory(port, token) catch e { panic("memory wasn't filled: {e}") },
  )
}

// A volunteer and the researcher can each still end a conversation, one who's waiting can leave,
// and held messages are released.
fn try_short_of_memory(port: net.Port, token: Str) {
  var lena = researcher(port, token), first = pair(port, token), second = pair(port, token)
  var waiting = enroll(port, edit lena)
  var asked = pair(port, token)
  hold_messages(edit asked.1, edit asked.2)
  answer_while_filling(edit asked.1, port, token)
  for _ in 0..90 { asked.1.skip_to("partner: word") }

  waiting.1.send("/end")
  waiting.1.check_next("* You have left. Your code will let you join again.")
  lena.send("end {first.0}")
  lena.check_next("OK")
  second.1.send("/end")
  if not second.1.receive().starts_with("* The conversation is over") { panic("/end was refused") }
}

// The freeze is longer than an answer's pause.
fn try_freeze(port: net.Port, token: Str, relay: exec.Child) {
  _ = with_pair(port, token, (ann, bo) => {
    hold_messages(edit ann, edit bo)
    ann.say("I mean")
    if Exec.signal(relay, :stop, false) is not :done { panic("the relay wasn't frozen") }
    _ = tasks.sleep(2_500ms)
    if Exec.signal(relay, :cont, false) is not :done { panic("the relay wasn't resumed") }
    _ = tasks.sleep(300ms)
    ann.say("more like teal")
    ann.check_next("partner: ok")
    ann.send("/end")
    if not bo.receive().starts_with("* The conversation is over") { panic("the answer leaked") }
  })
}

// Signs in 300 times, 10 ms apart, and neither reads nor closes anything.
fn keep_reconnecting(port: net.Port, code: Str) -> List<Client> {
  var clients = List<Client>()
  for _ in 0..300 {
    clients.push(sign_in(port, code))
    _ = tasks.sleep(10ms)
  }

  clients
}

// The relay has room for 128 connections.
fn try_many_sign_ins(port: net.Port, token: Str) {
  var lena = researcher(port, token)
  (ann_code, bo_code, cy_code) = (invite(edit lena).1, invite(edit lena).1, invite(edit lena).1)
  var ann = agree(port, ann_code)
  _others = [agree(port, bo_code), agree(port, cy_code)]
  lena.send("pair 1 2")
  ann.skip_to("* You have a partner")
  ann.say("hi")

  var cy = keep_reconnecting(port, cy_code)
  for edit client in cy[..296] {
    client.skip_to("* Thank you for agreeing")
    client.check_next("* You have signed in elsewhere, so this connection is closing.")
    var rest = List<u8>()
    if Net.read(client.socket, edit rest, 1) is not :closed { panic("a connection was left open") }
  }

  var ann_again = sign_in(port, ann_code), lena_again = researcher(port, token)
  ann_again.skip_to("you: hi")
  lena_again.send("volunteers")
  lena_again.skip_to("3,waiting,")
}

// Each of Ann's connections is left with more of her conversation than it has room for.
fn try_many_stalled(port: net.Port, token: Str) {
  var lena = researcher(port, token)
  (_, code) = invite(edit lena)
  var ann = agree(port, code)
  _bo = enroll(port, edit lena)
  lena.send("pair 1 2")
  ann.skip_to("* You have a partner")
  for _ in 0..200 { ann.say("word ".repeat(400)) }

  for command in ["balance", "end 1"] {
    lena.send(command)
    _stalled = keep_reconnecting(port, code)
    _lena_again = researcher(port, token)
  }
}

// Starts a relay on a new data folder, calls `use` with its port, token and process, and stops it.
fn with_relay(
  folder: Str,
  memory: Str,
  use: fn(net.Port, Str, exec.Child) fails listener.EndReason | error.Error,
) {
  program = Env.get("PROGRAM") else panic("PROGRAM isn't set")
  port = settings.port("PORT") else panic("PORT isn't set")
  token = codec.hex(Random.bytes(16))
  command = exec.any_program(program, ["--listen", "127.0.0.1:{port}", "--study", "study.json"])
  :started(server) = exec.start(command, exec.Start {
    output: :pipe,
    error: :inherit,
    env: [
      exec.Variable { name: "RESEARCHERS", value: "lena:{token}" },
      exec.Variable { name: "DATA", value: folder },
      exec.Variable { name: "STET_MEMORY", value: memory },
    ],
  }) else panic("the server didn't start")

  if Exec.stream(server, :output)?.next() is none { panic("the server didn't start") }

  use(port, token, server)
  if exec.stop(server, :term, 10s) is not :exited(0) { panic("the server didn't stop cleanly") }
}

fn main() {
  io.save("study.json", study)
  with_relay("roomy", "1G", (port, token, _) => try_many_and_largest(port, token))
  with_relay("frozen", "64M", try_freeze)
  with_relay("crowded", "64M", (port, token, _) => try_many_sign_ins(port, token))
  with_relay("stalled", "64M", (port, token, _) => try_many_stalled(port, token))
  with_relay("wordy", "64M", (port, token, _) => try_longest_answer(port, token))
  with_relay("cramped", "64M", (port, token, _) => try_short_of_memory(port, token))
}
