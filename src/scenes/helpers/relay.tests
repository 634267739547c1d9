// Starts and stops the relay, and talks to it. A scene runs the real main on a simulated network,
// disk and clock, and names each connection, which opens when it's first used.
import tasks
import server/scenarios { checkpoint, close, main_host, start, write_bytes, write_file }
import ../../main
import ./notices { welcome }
import ./studies { StudyFile }

const token = "a-token-of-sixteen-bytes-or-more"

// ## Starting and stopping

// Starts the relay on an empty folder, and signs the researcher in on the connection "lena".
pub fn with_study(study: StudyFile, scenario: fn()) { with_study_text(study.json(), scenario) }

pub fn with_study_text(study: Str, scenario: fn()) {
  scenarios.run(
    main.main,
    settings: ["--listen", "127.0.0.1:8090", "--study", "study.json", "RESEARCHERS=lena:{token}"],
    files: [("study.json", study)],
    () => {
      sign_in_researcher("lena")
      scenario()
    },
  )
}

// Starts the relay after it has stopped, and signs the researcher in again. Returns when that was.
pub fn start_again() -> Moment {
  start([])
  started = Clock.now()
  reconnect_researcher()
  started
}

// Stops the relay, and returns whether it starts with this study. If not, it exits with 2.
pub fn restarts_with(study: StudyFile) -> Bool {
  since = checkpoint()
  write_file("study.json", study.json())
  start([])
  expect since.exit_codes() is [0] | [0, 2]
  if since.exit_codes() == [0, 2] { return false }
  reconnect_researcher()
  true
}

// Freezes the relay, and returns at once with the time at which it will resume.
pub fn freeze(time: Duration) -> Moment {
  main_host().pause(time)
  Clock.now() + time
}

// Sleeps until `ms` after `start`, however long the steps since then have taken.
pub fn sleep_until(start: Moment, ms: Int) {
  _ = tasks.sleep(start + Duration.from_ms(ms) - Clock.now())
}

// ## Connections

// Sends a line on the named connection, which stays open, and returns what comes back.
pub fn send(connection: Str, line: Str) -> Text {
  write_bytes(connection, "{line}\n", 1s).bytes().utf8_lossy()
}

// Returns what has arrived on a connection.
pub fn receive(connection: Str) -> Text { write_bytes(connection, "", 100ms).bytes().utf8_lossy() }

// Sends lines without waiting for anything to come back.
pub fn type_ahead(connection: Str, lines: Str) {
  expect write_bytes(connection, "{lines}\n", 0s).bytes() == ""
}

// Sends `text`, and returns what comes back before the relay closes the connection.
pub fn last_words(connection: Str, text: Str) -> Text {
  reply = write_bytes(connection, text, 1s)
  expect reply.is_closed()
  reply.bytes().utf8_lossy()
}

pub fn sign_in_researcher(connection: Str) {
  expect send(connection, "researcher {token}") == "{welcome}OK\n"
}

// Signs "lena" in again, once a stop has ended her connection.
pub fn reconnect_researcher() {
  close("lena")
  sign_in_researcher("lena")
}
