// Reads the researcher's tables.
import csv
import time
import ./relay { send }

pub fn table_of<T: csv.Csv + Owned>(connection: Str, command: Str) -> List<T> {
  reply = send(connection, command)
  (status, rest) = reply.cut('\n')
  lines = rest else panic("there's no table")
  expect status == "OK {lines.count("\n")}"
  csv.decode<T>(lines, ',')
}

// Each condition's row, such as "hedge,1".
pub fn balance() -> List<Text> { send("lena", "balance").lines()[2..].map(line => Text(line)) }

pub data VolunteerRow is csv.Csv { status: Text, conversation: Int?, side: Text, connected: Text }

pub fn volunteers() -> List<VolunteerRow> { table_of("lena", "volunteers") }

// ## The export

pub data ExportRow is csv.Csv {
  conversation: Int,
  entry: Int,
  time: Text,
  event: Text,
  condition: Text,
  phrase: Text,
  held_ms: Int?,
  a_saw: Text,
  b_saw: Text,
}

pub fn ExportRow.at(self) -> Moment { time.parse(@time) else panic("the export has a bad time") }

pub fn export_of(conversation: Int) -> List<ExportRow> { table_of("lena", "export {conversation}") }

pub fn events_of(conversation: Int) -> Text {
  export_of(conversation).map(row => row.event).join(" ")
}

// ## Trials

pub data TrialRow is csv.Csv { conversation: Int, outcome: Text }

const trials_header = "conversation,entry,time,volunteer,condition,phrase,outcome,trigger,question,"
  + "latency_ms,answer_lines,answer,held_lines,next_ms,next"

// Returns the rows under the header.
pub fn trials(command: Str = "trials") -> List<Text> {
  reply = send("lena", command)
  lines = reply.lines()
  expect lines[0] == "OK {lines.size - 1}" and lines[1] == trials_header
  lines[2..].map(line => Text(line))
}

// Fills in a row from the export. TIME is its entry's time, and <n> is the ms from that to entry n.
pub fn timed(row: Str) -> Text {
  [conversation, number, ..] = row.split(',').list() else panic("the row is too short")
  entries = export_of(conversation.to_int() else panic("the row has no conversation"))
  trial =
    entries.first_where(entry => "{entry.entry}" == number) else panic("there's no such entry")
  var filled = row.replace("TIME", trial.time)
  for entry in entries {
    filled = filled.replace("<{entry.entry}>", "{(entry.at() - trial.at()).ms()}")
  }

  filled
}
