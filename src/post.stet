// A message as it's recorded and shown.
import server/store
import ./message { Message }

// `text` is its author's own words. A quotation is kept apart from them, since a line can also be
// typed to look like a reply.
pub type Post { pub readonly text: Message, pub readonly quote: Text? = none }

pub Post is store.Row {
  version = 2

  // Before there were replies, only the text was saved.
  fn upgrade(take old: Message) -> Post { Post { text: old } }
}

pub Post is Equal

pub Post is Shown {
  fn text(self) -> Text { "[re: {@quote else return @text}] {@text}" }
}

pub fn Post.new(text: Message) -> Post { Post { text } }
