// Finds the researcher's phrases in what a volunteer wrote.
import unicode

// A phrase has to appear as whole words, in any case and with any spacing. Punctuation counts as a
// word, so "kind of" isn't in "That's kind. Of course."
pub fn has_phrase(message_words: [Text], phrase: Str) -> Bool {
  // It's found exactly if it has words, and they come together, in order, somewhere in the message.
  claim result
    == (words(phrase).size > 0 and any start in 0..=message_words.size - words(phrase).size {
      message_words[start..start + words(phrase).size] == words(phrase)
    })

  wanted = words(phrase)
  if wanted.is_empty() { return false }
  for start in 0..=message_words.size - wanted.size {
    if message_words[start..start + wanted.size] == wanted { return true }
  }

  false
}

// Splits text into words and punctuation marks, each in a form that's fit to compare.
pub fn words(text: Str) -> List<Text> {
  plain = text.char_list().map(plain_form).join("")

  // İ folds to an i with a second dot.
  chars = unicode.nfc(unicode.fold_full(unicode.nfkc(plain)).replace("i\u{307}", "i")).char_list()
  var found = List<Text>(), is_in_word = false
  for at, c in chars {
    // An apostrophe or a hyphen between letters is part of the word, as in "don't" and "red-ish".
    joins =
      c is '\'' | '-' and is_in_word and chars.get(at + 1) is some(next) and is_word_char(next)
    belongs = is_word_char(c) or joins
    if not c.is_space() {
      if not (belongs and is_in_word) { found.push("") }
      found[found.size - 1].push_char(c)
    }

    is_in_word = belongs
  }

  found
}

// Keyboards differ in their apostrophes and hyphens, and some put unseen characters inside a word.
// This has to come before NFKC, which turns some signs into letters or accents, such as ™ and ´.
fn plain_form(c: Char) -> Text {
  match c {
    '\'' | '’' | '‘' | 'ʼ' | '´' | '`' | '＇' => "'"
    '-' | '\u{2010}' | '\u{2011}' | '﹣' | '－' => "-"
    '\u{200b}' => " "  // a space with no width
    _ if unicode.is_default_ignorable(c) => ""
    _ if is_sign(c) => " {c} "
    else => "{c}"
  }
}

// Unicode counts the emoji ℹ as a letter, and the keycap of 1️⃣ as an accent.
fn is_sign(c: Char) -> Bool { unicode.is_punctuation_or_symbol(c) or c is 'ℹ' | '\u{20e3}' }

// In a script that puts no spaces between words, each character stands alone, so that a phrase can
// be found anywhere in a line.
fn is_word_char(c: Char) -> Bool {
  if unicode.script(c) is :han | :bopomofo | :hiragana | :katakana { return false }
  if unicode.script(c) is :thai | :lao | :khmer | :myanmar { return false }
  if c is '\u{3000}'..='\u{30ff}' { return false }  // Those such as ー belong to no one script.
  unicode.category(c).label[0] is 'L' | 'M' | 'N'
}
