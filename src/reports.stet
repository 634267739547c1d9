// The tables that a researcher can ask for, as CSV. No cell has a line break, so a row is a line.
import csv
import ./events { Entry, Event, Side }
import ./state { ConversationId, State, Trial, VolunteerId }
import ./study { Study }

// Cells are written exactly. One with a volunteer's text begins with "you: " or "partner: ", so a
// spreadsheet doesn't take it for a formula.
fn row(cells: [Text]) -> Text {
  var line = ""
  csv.add_exact_row(edit line, cells, ',', line_ending: :lf)
  line
}

// ## Both views of a conversation, aligned

pub const export_header = "conversation,entry,time,event,condition,phrase,held_ms,a_saw,b_saw\n"

pub fn export_row(study: Study, id: ConversationId, number: Int, entry: Entry) -> Text {
  event = entry.event
  (condition, phrase): (Text, Text) = if event is :question(_, _, choice) | :control(_, choice) {
    (study.conditions[choice.condition].name, choice.phrase)
  } else {
    ("", "")
  }

  held_ms = if event is :released(_, _, sent_at) { "{(entry.at - sent_at).ms()}" } else { "" }
  row([
    "{id}",
    "{number}",
    "{entry.at}",
    event_name(event),
    condition,
    phrase,
    held_ms,
    view(event, :a),
    view(event, :b),
  ])
}

fn view(event: Event, viewer: Side) -> Text { "{event.seen_by(viewer) else return ""}" }

fn event_name(event: Event) -> Text {
  match event {
    :said(_, _) => "said"
    :question(_, _, _) => "question"
    :answer(_, _) => "answer"
    :acknowledgement(_, _) => "acknowledgement"
    :held(_, _) => "held"
    :released(_, _, _) => "released"
    :ended => "ended"
    :control(_, _) => "control"
  }
}

// ## Trials

pub const trials_header = "conversation,entry,time,volunteer,condition,phrase,outcome,trigger,"
  + "question,latency_ms,answer_lines,answer,held_lines,next_ms,next\n"

// Passes a trial's row to `write`, in pieces. An answer can be 20 MB, so it's never held whole, and
// each of its lines is fetched from `answer_line` only as it's needed.
pub fn write_trial_row<E>(
  study: Study,
  trial: Trial,
  volunteer: VolunteerId,
  answer_line: fn(Size) -> Entry,
  write: fn(Str) fails E,
) {
  side = trial.seat.side
  before_answer = part_of_row([
    "{trial.seat.conversation}",
    "{trial.number}",
    "{trial.at}",
    "{volunteer}",
    study.conditions[trial.choice.condition].name,
    trial.choice.phrase,
    trial.outcome.name,
    view(trial.trigger.event, side),
    trial.question.map(line => "{line}") else "",
    trial.latency.map(latency => "{latency.ms()}") else "",
    "{trial.answers.size}",
  ])
  after_answer = part_of_row([
    "{trial.held_lines}",
    trial.next.map(next => "{(next.at - trial.at).ms()}") else "",
    trial.next.map(next => view(next.event, side)) else "",
  ])

  write("{before_answer},")
  write_lines_as_cell(trial.answers.size, index => view(answer_line(index).event, side), write)
  write(",{after_answer}\n")
}

// These cells with commas between them. The library only writes whole rows.
fn part_of_row(cells: [Text]) -> Text { row(cells).trim_suffix("\n") }

// The lines have tabs between them. Several are always quoted, since a later one may need it.
fn write_lines_as_cell<E>(count: Size, line: fn(Size) -> Text, write: fn(Str) fails E) {
  if count == 1 { return write(part_of_row([line(0)])) }
  for index in 0..count {
    opening = if index == 0 { `"` } else { "\t" }
    closing = if index == count - 1 { `"` } else { "" }
    write("{opening}{line(index).replace(`"`, `""`)}{closing}")
  }
}

// ## The study so far

pub fn balance(state: State) -> List<Text> {
  var rows: List<Text> = ["condition,questions\n"]
  for i, condition in state.study().conditions {
    rows.push(row([condition.name, "{state.tally.counts[i]}"]))
  }

  rows
}

pub fn volunteers(state: State, is_connected: fn(VolunteerId) -> Bool) -> List<Text> {
  var rows: List<Text> = ["volunteer,status,agreed_at,conversation,side,connected\n"]
  for (id, volunteer) in state.volunteers.all().to_list() {
    cells: List<Text> = match (volunteer.agreed_at, volunteer.seat) {
      (none, _) => ["{id}", "invited", "", "", ""]
      (some(agreed_at), none) => {
        status: Text = if volunteer.has_left { "left" } else { "waiting" }
        ["{id}", status, "{agreed_at}", "", ""]
      }
      (some(agreed_at), some(seat)) => {
        (_, is_over) = state.progress(seat.conversation)
        status: Text = if is_over { "finished" } else { "talking" }
        ["{id}", status, "{agreed_at}", "{seat.conversation}", seat.side.name]
      }
    }

    rows.push(row(cells + [if is_connected(id) { "yes" } else { "no" }]))
  }

  rows
}
