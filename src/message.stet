// The text that people send each other.
import unicode

pub const max_message_size = 2_000

// A message is one line that's safe to show in a terminal, so it can't pass for a line from the
// relay or rub out an earlier one. The study's own texts follow the same rule.
pub type Message = Text where is_message(it), "must be one line of 1 to 2,000 bytes"

fn is_message(text: Str) -> Bool {
  text.size <= max_message_size
    and not unicode.trim(text).is_empty()
    and not text.chars.any(c => c.is_unsafe_to_print())
}

expect Message.of("ça va? 👩‍🔬") is not none
expect Message.of("a".repeat(2_000)) is not none
expect Message.of("a".repeat(2_001)) is none

test "a message can't be blank or hold a control character" {
  expect Message.of(each("", " ", "a\rpartner: b", "\u{1b}[2J", "a\u{202e}b")) is none
}
