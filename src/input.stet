// Reads a volunteer's next line, and works out what it is. What it then does depends on their
// stage, and is in volunteer.stet.
import unicode
import server/listener
import ./message { max_message_size, Message }
import ./state { database, State }

// A volunteer's own words, to send as they are or after a quotation.
pub type Speech = message(Message) | reply(Message)

pub type Input = agree | end | speech(Speech) | empty_reply

// Why a line is no use at any stage.
pub type Unusable = too_long | not_plain_text

// ## Reading

// Returns none if `has_news` comes true before a line arrives, or if the line is blank.
pub fn read(
  edit connection: listener.Connection,
  has_news: pure fn(State) -> Bool uses nothing,
) -> Input? {
  received = read_line_or_news(edit connection, has_news) catch :too_long {
    read_indented_reply(edit connection) else fail Unusable.too_long
  }

  line = try received
  parse(line.utf8() else fail Unusable.not_plain_text)
}

// Returns none only if `has_news` has come true. A watch also falls due for other changes, such as
// every trial in the study, and callers mustn't take those for a line.
fn read_line_or_news(
  edit connection: listener.Connection,
  has_news: pure fn(State) -> Bool uses nothing,
) -> List<u8>? {
  loop {
    news = database.watch(state => has_news(state)) catch _ { fail listener.EndReason.aborted }
    connection.mark_idle()
    line = connection.read_line_or(max_message_size, news.key, () => news.is_due())
    if line is not none or has_news(database.state()) { return line }
  }
}

// Consumes a line that's too long for a message. The spaces before /re don't count, so if it's a
// reply that's short enough without them, this returns it.
fn read_indented_reply(edit connection: listener.Connection) -> List<u8>? {
  loop {
    indent = split_indent(connection.buffered()[..max_message_size].utf8_lossy()).0.size
    if indent == 0 { break }
    connection.skip(indent)
    line = connection.read_line(max_message_size) catch :too_long { continue }
    return if form_of(line.utf8_lossy()) is :reply(_) { line } else { none }
  }

  connection.skip_line()
  none
}

// ## Parsing

// Returns none if the line is blank.
fn parse(line: Str) -> Input? {
  // A volunteer's own words are their whole line, or all of it after /re and a space.
  claim if succeeds and result is some(:speech(:message(text))) { text == line }
  claim if succeeds and result is some(:speech(:reply(text))) {
    split_indent(line).1.bytes == "/re ".bytes + text.bytes
  }

  match unicode.trim(line) {
    "" => none
    "/agree" => :agree
    "/end" => :end
    else => match form_of(line) {
      :ordinary => :speech(:message(as_message(line)))
      :reply(text) if not is_blank(text) => :speech(:reply(as_message(text)))
      :reply(_) | :bare_re => :empty_reply
    }
  }
}

// A line is a `reply` if it begins with /re and a plain space, after any indent. It's `bare_re` if
// it has just /re and white space without being one.
type Form = ordinary | reply(Str) | bare_re

fn form_of(line: Str) -> Form {
  claim if result is :reply(text) { split_indent(line).1.bytes == "/re ".bytes + text.bytes }

  rest = split_indent(line).1.strip_prefix("/re") else return :ordinary
  if rest.strip_prefix(" ") is some(text) { return :reply(text) }
  if is_blank(rest) { :bare_re } else { :ordinary }
}

fn as_message(text: Str) -> Message {
  claim if succeeds { result == text }

  Message.of(text) else fail Unusable.not_plain_text
}

// Unlike `Str.is_blank`, this takes a character with no width for text, as `Message` does.
fn is_blank(text: Str) -> Bool { unicode.trim(text).is_empty() }

fn split_indent(line: Str) -> (Str, Str) { unicode.split_prefix_where(line, c => c.is_space()) }
