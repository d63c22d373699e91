// The rules for names: which are refused, and when two spellings name the same holder, group or
// form.
import unicode

// `key` is what the name is matched and put in order by.
pub data Name { typed: Str, key: Text }

pub type Flaw = blank | control_character | mixed_alphabets

// Names are printed in statements, so one mustn't be able to forge a line there. A direction mark
// counts as a control character.
pub fn Name.read(typed: Str) -> Name {
  key = name_key(typed)
  if key.is_empty() { fail Flaw.blank }
  if typed.chars.any(c => c.is_unsafe_to_print()) { fail Flaw.control_character }
  if mixes_alphabets(typed) { fail Flaw.mixed_alphabets }

  Name { typed, key }
}

// Greek and Cyrillic have letters that look just like Latin ones, and a word seldom has both unless
// one is standing in for the other.
fn mixes_alphabets(name: Str) -> Bool {
  if name.is_ascii() { return false }

  var before: unicode.Script = :common
  for c in name.chars {
    if is_accent(c) or unicode.is_default_ignorable(c) { continue }

    script: unicode.Script = if unicode.is_letter(c) { unicode.script(c) } else { :common }
    if (before, script) is (:latin, :greek | :cyrillic) | (:greek | :cyrillic, :latin) {
      return true
    }

    before = script
  }

  false
}

fn is_accent(c: Char) -> Bool {
  unicode.category(c) is :nonspacing_mark | :spacing_mark | :enclosing_mark
}

// Names are matched and put in order by their keys. A key leaves out case, and what can't be seen:
// invisible characters, and the kind and number of spaces. It has one kind of hyphen, apostrophe
// and i, and it's empty for a blank name.
pub fn name_key(name: Str) -> Text {
  var key = unicode.nfd(unicode.name_key(visible(name)))
  key = with_plain_characters(key)
  key = without_leading_apostrophes(key)
  key = without_dots_on_i(key)
  unicode.nfc(unicode.words(key).join(" "))
}

// Returns an empty Text. Growing one a character at a time would slow the reading of every row.
fn with_room_for(text: Str) -> Text {
  var empty = ""
  empty.reserve(text.size)
  empty
}

// Returns `text` without its invisible characters, such as zero-width spaces and soft hyphens.
pub fn visible(text: Str) -> Text {
  var kept = with_room_for(text)
  for c in text.chars {
    if not unicode.is_default_ignorable(c) { kept.push_char(c) }
  }

  kept
}

// Word processors have their own hyphens and apostrophes. In Turkish, I is the capital of ı.
table plain(c: Char) -> Char {
  '\u{2010}'..='\u{2015}' or '\u{2212}' => '-'
  '\u{2018}' or '\u{2019}' or '\u{2bc}' => '\''
  'ı'                                   => 'i'
  else                                  => c
}

fn with_plain_characters(take text: Text) -> Text {
  if text.is_ascii() { return text }

  var kept = with_room_for(text)
  for c in text.chars { kept.push_char(plain(c)) }

  kept
}

fn is_word_part(c: Char) -> Bool {
  c is 'a'..='z' | 'A'..='Z' | '0'..='9' or (c > '\u{7f}' and not c.is_space())
}

// The balances put a ' before whatever a spreadsheet would run as a formula. So one counts only if
// it follows a word.
fn without_leading_apostrophes(take text: Text) -> Text {
  if not text.has('\'') { return text }

  var kept = with_room_for(text), is_in_word = false
  for c in text.chars {
    if c != '\'' or is_in_word { kept.push_char(c) }
    is_in_word = is_word_part(c)
  }

  kept
}

const dot_above: Char = '\u{307}'

// In lower case and with its accents apart, an İ is an i and a dot, however it was typed. Other
// accents may come between the two.
fn without_dots_on_i(take text: Text) -> Text {
  if not text.contains("\u{307}") { return text }

  var kept = with_room_for(text), is_on_i = false
  for c in text.chars {
    if c != dot_above or not is_on_i { kept.push_char(c) }
    is_on_i = c == 'i' or (is_on_i and is_accent(c))
  }

  kept
}
