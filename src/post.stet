// A message as it's recorded and shown.
import server/store
import ./message { max_message_size, Message }

const max_quoted_chars = 40

// `text` is its author's own words. A quotation is kept apart from them, since a line can also be
// typed to look like a reply.
pub type Post { pub readonly text: Message, pub readonly quote: Text? = none }

pub Post is store.Row {
  version = 2

  // Before there were replies, only the text was saved.
  fn upgrade(take old: Message) -> Post { Post { text: old } }
}

pub Post is Equal

pub Post is Shown {
  fn text(self) -> Text {
    // **Own words.** They're shown whole and unchanged, after any quotation.
    claim result.bytes
      == if @quote is some(quote) {
        "[re: ".bytes + quote.bytes + "] ".bytes + @text.bytes
      } else {
        @text.bytes
      }

    "[re: {@quote else return @text}] {@text}"
  }
}

pub fn Post.new(text: Message) -> Post { Post { text } }

// Whether `quote` is all of a short message, or the first 40 characters of a longer one and dots.
pub spec fn is_excerpt(quote: Str, original: Str) -> Bool {
  if original.char_count() <= 40 { return quote == original }
  quote.ends_with("...")
    and original.bytes.starts_with(quote.bytes[..quote.size - 3])
    and quote.bytes[..quote.size - 3].char_count() == 40
}

pub spec fn Post.is_reply(self, text: Message, original: Message) -> Bool {
  @text == text and @quote is some(quote) and is_excerpt(quote, original)
}

// Returns none if the whole message, with its quotation, would be too long.
pub fn Post.reply(text: Message, original: Message) -> Post? {
  claim if result is some(post) { post.is_reply(text, original) }
  claim (result is not none) == ("[re: ] ".size + excerpt(original).size + text.size <= 2_000)

  post = Post { text, quote: excerpt(original) }
  if "{post}".size <= max_message_size { post } else { none }
}

fn excerpt(original: Str) -> Text {
  claim is_excerpt(result, original)

  start = original.first_chars(max_quoted_chars)
  if start.size == original.size { start } else { "{start}..." }
}

test "a quotation is cut after 40 code points" {
  char = each("a", " ", "é", "\u{301}", "👩")
  forty = "x{char.repeat(39)}"
  expect Post.reply("ok", forty).map(post => "{post}") == "[re: {forty}] ok"
  expect Post.reply("ok", "{forty}{char}").map(post => "{post}") == "[re: {forty}...] ok"
}

test "a quotation's bytes count toward the limit" {
  (original, room): (Message, Int) = each(("hi", 1_991), ("é", 1_991), ("é".repeat(41), 1_910))
  expect Post.reply("x".repeat(room), original).map(post => "{post}".size) == 2_000
  expect Post.reply("x".repeat(room + 1), original) is none
}
