// The tables that a researcher can ask for, as CSV. No cell has a line break, so a row is a line.
import csv
import ./events { Entry, Event, Side }
import ./state { ConversationId, State, Trial, VolunteerId }
import ./study { Study }

// Cells are written exactly. One with a volunteer's text begins with "you: " or "partner: ", so a
// spreadsheet doesn't take it for a formula.
fn row(cells: [Text]) -> Text {
  var line = ""
  csv.add_exact_row(edit line, cells, ',', line_ending: :lf)
  line
}

// ## Both views of a conversation, aligned

pub const export_header = "conversation,entry,time,event,condition,phrase,held_ms,a_saw,b_saw\n"

pub fn export_row(study: Study, id: ConversationId, number: Int, entry: Entry) -> Text {
  event = entry.event
  (condition, phrase): (Text, Text) = if event is :question(_, _, choice) | :control(_, choice) {
    (study.conditions[choice.condition].name, choice.phrase)
  } else {
    ("", "")
  }

  held_ms = if event is :released(_, _, sent_at) { "{(entry.at - sent_at).ms()}" } else { "" }
  row([
    "{id}",
    "{number}",
    "{entry.at}",
    event_name(event),
    condition,
    phrase,
    held_ms,
    view(event, :a),
    view(event, :b),
  ])
}

fn view(event: Event, viewer: Side) -> Text { "{event.seen_by(viewer) else return ""}" }

fn event_name(event: Event) -> Text {
  match event {
    :said(_, _) => "said"
    :question(_, _, _) => "question"
    :answer(_, _) => "answer"
    :acknowledgement(_, _) => "acknowledgement"
    :held(_, _) => "held"
    :released(_, _, _) => "released"
    :ended => "ended"
    :control(_, _) => "control"
  }
}

// ## Trials

pub const trials_header = "conversation,entry,time,volunteer,condition,phrase,outcome,trigger,"
  + "question,latency_ms,answer_lines,answer,held_lines,next_ms,next\n"

// An answer can be 20 MB, so a row comes in parts: this, a part for each of the answer's lines, and
// then `after_answer`.
pub fn before_answer(study: Study, trial: Trial, volunteer: VolunteerId) -> Text {
  cells = row([
    "{trial.seat.conversation}",
    "{trial.number}",
    "{trial.at}",
    "{volunteer}",
    study.conditions[trial.choice.condition].name,
    trial.choice.phrase,
    trial.outcome.name,
    view(trial.trigger.event, trial.seat.side),
    trial.question.map(line => "{line}") else "",
    trial.latency.map(latency => "{latency.ms()}") else "",
    "{trial.answers.size}",
  ])

  "{cells.trim_suffix("\n")},"
}

// Several lines are always quoted, since a later one may need it.
pub fn answer_part(trial: Trial, index: Size, entry: Entry) -> Text {
  line = view(entry.event, trial.seat.side)
  if trial.answers.size == 1 { return row([line]).trim_suffix("\n") }
  opening = if index == 0 { `"` } else { "\t" }
  closing = if index == trial.answers.size - 1 { `"` } else { "" }
  "{opening}{line.replace(`"`, `""`)}{closing}"
}

pub fn after_answer(trial: Trial) -> Text {
  next_ms = trial.next.map(next => "{(next.at - trial.at).ms()}") else ""
  next = trial.next.map(entry => view(entry.event, trial.seat.side)) else ""
  ",{row(["{trial.held_lines}", next_ms, next])}"
}

// ## The study so far

pub fn balance(state: State) -> List<Text> {
  var rows: List<Text> = ["condition,questions\n"]
  for i, condition in state.study().conditions {
    rows.push(row([condition.name, "{state.tally.counts[i]}"]))
  }

  rows
}

pub fn volunteers(state: State, is_connected: fn(VolunteerId) -> Bool) -> List<Text> {
  var rows: List<Text> = ["volunteer,status,agreed_at,conversation,side,connected\n"]
  for (id, volunteer) in state.volunteers.all().to_list() {
    cells: List<Text> = match (volunteer.agreed_at, volunteer.seat) {
      (none, _) => ["{id}", "invited", "", "", ""]
      (some(agreed_at), none) => {
        status: Text = if volunteer.has_left { "left" } else { "waiting" }
        ["{id}", status, "{agreed_at}", "", ""]
      }
      (some(agreed_at), some(seat)) => {
        (_, is_over) = state.progress(seat.conversation)
        status: Text = if is_over { "finished" } else { "talking" }
        ["{id}", status, "{agreed_at}", "{seat.conversation}", seat.side.name]
      }
    }

    rows.push(row(cells + [if is_connected(id) { "yes" } else { "no" }]))
  }

  rows
}
