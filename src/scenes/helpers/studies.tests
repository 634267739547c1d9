// The studies that scenes run under. To vary one, change a field, as in
// `StudyFile { ..brisk, max_hold_ms: 0 }`.
import json { Json }

// These spell out the file's fields themselves. The relay's own types couldn't hold a study that it
// refuses, or notice a field that was renamed. A field that's none is left out of the file.
pub data ConditionFile is Json {
  name: Text,
  phrases: List<Text>,
  questions: List<Text>? = none,
  control: Bool? = none,
}

pub data StudyFile {
  consent: List<Text> = ["Messages may be altered."],
  conditions: List<ConditionFile>,
  max_lead: Int? = none,
  acknowledgement: Text?,
  min_lull_ms: Int,
  max_lull_ms: Int,
  answer_pause_ms: Int,
  max_hold_ms: Int,
  min_gap_ms: Int,
  min_gap_messages: Int,
}

pub fn StudyFile.json(self) -> Text {
  pace = json.object()
    .put("min_lull_ms", @min_lull_ms)
    .put("max_lull_ms", @max_lull_ms)
    .put("answer_pause_ms", @answer_pause_ms)
    .put("max_hold_ms", @max_hold_ms)
    .put("min_gap_ms", @min_gap_ms)
    .put("min_gap_messages", @min_gap_messages)
  var file = json.object().put("consent", @consent).put("conditions", @conditions)
  if @max_lead is some(lead) { file = file.put("max_lead", lead) }
  if @acknowledgement is some(text) { file = file.put("acknowledgement", text) }
  file.object("pace", pace).finish()
}

pub const hedge = ConditionFile { name: "hedge", phrases: ["sort of"], questions: [`{phrase}?`] }
const vague = ConditionFile { name: "vague", phrases: ["thing"], questions: [`what {phrase}?`] }
pub const quiet = ConditionFile { name: "quiet", phrases: ["sort of", "maybe"], control: true }

// Nothing falls due under this one unless a scene waits for it.
pub const slow = StudyFile {
  conditions: [hedge, vague],
  acknowledgement: "ok",
  min_lull_ms: 5_000,
  max_lull_ms: 15_000,
  answer_pause_ms: 5_000,
  max_hold_ms: 20_000,
  min_gap_ms: 60_000,
  min_gap_messages: 2,
}

pub const brisk = StudyFile {
  conditions: [hedge],
  max_lead: 1,
  acknowledgement: "oh ok",
  min_lull_ms: 500,
  max_lull_ms: 2_000,
  answer_pause_ms: 1_000,
  max_hold_ms: 3_000,
  min_gap_ms: 0,
  min_gap_messages: 1,
}

pub const brisk_with_long_lull = StudyFile { ..brisk, max_lull_ms: 4_000 }
pub const brisk_with_gap = StudyFile { ..brisk, min_gap_ms: 60_000 }
pub const brisk_with_control = StudyFile { ..brisk, conditions: [hedge, quiet] }
