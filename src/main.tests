// These tests run the real main on a simulated network, disk and clock.
import server/scenarios { checkpoint, power_loss, set_disk_fault, start, write_bytes }

with scenarios

const token = "a-token-of-sixteen-bytes-or-more"
const welcome = "* Welcome. Please type your code.\n"

const study_file = """
  \{
    "consent": ["Messages may be altered."]
  }
  """

const consent = """
  * Messages may be altered.
  * Type /agree to take part, or disconnect if you'd rather not.

  """

fn with_server(scenario: fn()) {
  scenarios.run(
    main,
    settings: ["--listen", "127.0.0.1:8090", "--study", "study.json", "RESEARCHERS=lena:{token}"],
    files: [("study.json", study_file), ("other.json", study_file.replace("may be", "are never"))],
    () => {
      sign_in_researcher("lena")
      scenario()
    },
  )
}

// Sends a line on the named connection, which stays open, and returns what comes back.
fn send(connection: Str, line: Str) -> Text {
  write_bytes(connection, "{line}\n", 1s).bytes().utf8_lossy()
}

fn sign_in_researcher(connection: Str) {
  expect send(connection, "researcher {token}") == "{welcome}OK\n"
}

// Returns the new volunteer's code.
fn invite() -> Text {
  reply = send("lena", "invite")
  ["OK", _, code] = reply.words().list() else panic("nobody was invited")
  code
}

// ## Signing in

test "an invitation's code signs a volunteer in, even after a power failure" {
  with_server(() => {
    codes = [invite(), invite()]
    power_loss()
    start([])
    expect send("bo", codes[1]) == "{welcome}* You are volunteer 2.\n{consent}"
  })
}

test "a stranger is turned away, and their later lines aren't run" {
  with_server(() => {
    (line, refusal) = each(
      ("researcher guess", "ERR wrong token"),
      ("invite", "* That code isn't known."),
      ("", "* That code isn't known."),
    )
    reply = write_bytes("stranger", "{line}\ninvite\n", 1s)
    expect reply.bytes() == "{welcome}{refusal}\n"
    expect reply.is_closed()
    expect send("lena", "invite").starts_with("OK 1 ")
  })
}

test "a researcher can carry on after a bad command or a full disk" {
  with_server(() => {
    expect send("lena", "invite everyone") == "ERR unknown command\n"
    set_disk_fault(:full)
    expect send("lena", "invite") == "ERR not saved\n"
    set_disk_fault(:ok)
    expect send("lena", "invite").starts_with("OK 1 ")
  })
}

// ## Consent

test "only /agree gives consent, and it's remembered" {
  with_server(() => {
    code = invite()
    _ = send("ann", code)
    expect send("ann", each("yes", "", "/agree not")).starts_with("* Type /agree")
    expect send("ann", "/agree").starts_with("* Thank you for agreeing.")
    expect send("ann-again", code).starts_with("{welcome}* You are volunteer 1.\n* Thank you")
  })
}

fn restart_with(study: Str) { start(["--listen", "127.0.0.1:8090", "--study", study]) }

test "the study can be replaced only until someone is invited" {
  with_server(() => {
    restart_with("other.json")
    sign_in_researcher("lena-again")
    expect send("lena-again", "invite").starts_with("OK 1 ")

    since = checkpoint()
    restart_with("study.json")
    expect since.exit_codes() == [0, 2]
    expect since.was_logged("belongs to a different study")
  })
}
