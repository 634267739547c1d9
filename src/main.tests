// These tests run the real main on a simulated network, disk and clock.
import server/scenarios { power_loss, set_disk_fault, start, write_bytes }

with scenarios

const token = "a-token-of-sixteen-bytes-or-more"
const welcome = "* Welcome. Please type your code.\n"

fn with_server(scenario: fn()) {
  scenarios.run(main, settings: ["--listen", "127.0.0.1:8090", "RESEARCHERS=lena:{token}"], () => {
    sign_in_researcher("lena")
    scenario()
  })
}

// Sends a line on the named connection, which stays open, and returns what comes back.
fn send(connection: Str, line: Str) -> Text {
  write_bytes(connection, "{line}\n", 1s).bytes().utf8_lossy()
}

fn sign_in_researcher(connection: Str) {
  expect send(connection, "researcher {token}") == "{welcome}OK\n"
}

// Returns the new volunteer's code.
fn invite() -> Text {
  reply = send("lena", "invite")
  ["OK", _, code] = reply.words().list() else panic("nobody was invited")
  code
}

// ## Signing in

test "an invitation's code signs a volunteer in, even after a power failure" {
  with_server(() => {
    codes = [invite(), invite()]
    power_loss()
    start([])
    expect send("bo", codes[1]) == "{welcome}* You are volunteer 2.\n"
  })
}

test "a stranger is turned away, and their later lines aren't run" {
  with_server(() => {
    (line, refusal) = each(
      ("researcher guess", "ERR wrong token"),
      ("invite", "* That code isn't known."),
      ("", "* That code isn't known."),
    )
    reply = write_bytes("stranger", "{line}\ninvite\n", 1s)
    expect reply.bytes() == "{welcome}{refusal}\n"
    expect reply.is_closed()
    expect send("lena", "invite").starts_with("OK 1 ")
  })
}

test "a researcher can carry on after a bad command or a full disk" {
  with_server(() => {
    expect send("lena", "invite everyone") == "ERR unknown command\n"
    set_disk_fault(:full)
    expect send("lena", "invite") == "ERR not saved\n"
    set_disk_fault(:ok)
    expect send("lena", "invite").starts_with("OK 1 ")
  })
}
