// What the relay says, for scenes in more than one file.
import ../../debrief

pub const welcome = "* Welcome. Please type your code.\n"
pub const line_too_long = "* That line was too long.\n"
pub const prompt = "* Type /agree to take part, or disconnect if you'd rather not.\n"
pub const consent = "* Messages may be altered.\n{prompt}"
pub const thanks = "* Thank you for agreeing. Please wait for a partner.\n"
pub const farewell = "* You have left. Your code will let you join again.\n"

pub const paired =
  "* You have a partner. Type a line to send it, /re and a line to quote their latest "
    + "message, or /end to finish.\n"

pub const no_partner = "* That wasn't sent, since you have no partner yet.\n"
pub const not_text = "* That wasn't sent, since it isn't plain text in UTF-8.\n"
pub const no_text = "* That wasn't sent, since it has no text.\n"
pub const nothing_to_quote = "* That wasn't sent, since there's nothing to reply to.\n"
pub const over_limit = "* That wasn't sent, since it's over 2,000 bytes.\n"

pub fn debrief_of(lines: [Str]) -> Text {
  "* {debrief.heading}\n{lines.join("\n")}\n* {debrief.closing}\n"
}
