fn fits(text: Str, phrase: Str) -> Bool { has_phrase(words(text), phrase) }

expect words("Don’t  go, it's 'red-ish' - OK?")
  == ["don't", "go", ",", "it's", "'", "red-ish", "'", "-", "ok", "?"]

test "a phrase is found anywhere, in any case and with any spacing" {
  expect fits(each("kind of", "It's KIND   of blue", "kind kind of", "(kind\u{a0}of)"), "Kind of")
}

test "a phrase isn't found inside a word or across punctuation" {
  expect not fits(
    each("mankind of old", "kind offer", "That's kind. Of course.", "of kind", "kind", ""),
    "kind of",
  )
}

test "other languages' phrases are found" {
  expect fits("un cafe\u{301} noir", "CAFÉ")
  expect not fits("un café noir", "cafe")
  expect fits("die Straße", "STRASSE")
  expect fits("それはちょっと違う", "ちょっと")
  expect fits("वह काम", "काम") and not fits("वह कामी", "काम")
}

test "a phrase is found whatever is written around it" (before: Text, after: Text) {
  expect fits("{before} sort of {after}", "sort of")
}

test "a word isn't split by a joiner, a soft hyphen, or another keyboard's hyphen or apostrophe" {
  (text, part) = each(
    ("نمی\u{200c}دانم", "دانم"),
    ("man\u{ad}kind of old", "kind of"),
    ("red\u{2011}ish", "ish"),
    ("I can´t", "can"),
  )
  expect not fits(text, part)
}

test "a phrase is found beside an emoji or a Japanese long vowel, or with a capital İ" {
  (text, phrase) = each(
    ("🤷‍♀️I guess", "I guess"),
    (`¯\_(ツ)_/¯I guess`, "I guess"),
    ("1️⃣the thing", "the thing"),
    ("the thing™", "the thing"),
    ("えーーと", "えー"),
    ("サーバー2台", "サーバー"),
    ("İşte öyle", "işte"),
  )
  expect fits(text, phrase)
}

// Every character that has a Unicode property.
fn chars_with(property: Str) -> List<Char> {
  ranges = unicode.property_ranges(property) else panic("Unicode has that property")
  var chars = List<Char>()
  for at in 0..ranges.size by 2 {
    for code in ranges[at]..=ranges[at + 1] {
      if Char.of(u32(code)) is some(c) { chars.push(c) }
    }
  }

  chars
}

test "a character that can't be seen makes no difference to a word" {
  for c in chars_with("Default_Ignorable_Code_Point") {
    expect words("ab{c}cd") == if c == '\u{200b}' { words("ab cd") } else { words("abcd") }
    expect words("{c}ab {c} cd{c}") == words("ab cd")
    expect not fits("ab", "{c}")
  }
}

test "it makes no difference how an apostrophe or a hyphen was typed" {
  (plain, others) = each(("'", "’‘ʼ´`＇"), ("-", "\u{2010}\u{2011}﹣－"))
  text = each("a_b", "_ab_", "a__b", "a _ b")
  for c in others.chars {
    expect words(text.replace("_", "{c}")) == words(text.replace("_", plain))
  }
}

test "no sign or emoji hides a phrase that it touches" {
  for c in chars_with("P") + chars_with("S") + chars_with("Emoji") {
    if c.is_digit() { continue }  // With a keycap, these count as emoji.
    for sign in ["{c}", "{c}\u{fe0f}"] { expect fits("{sign}sort of{sign}", "sort of") }
  }
}

test "a letter of a script that has no spaces is never part of a longer word" {
  script = each("Han", "Bopomofo", "Hiragana", "Katakana", "Thai", "Lao", "Khmer", "Myanmar")

  // Japanese also has letters that belong to no one script.
  for c in chars_with(if script is "Han" | "Katakana" { "scx={script}" } else { script }) {
    if unicode.is_letter(c) { expect fits("ok{c}{c}ok", "ok") and fits("a{c}{c}2", "{c}") }
  }
}

test "a capital letter matches its small one" {
  for c in chars_with("Lu") { expect fits("a{c}b", "a{unicode.lower_char(c)}b") }
}
