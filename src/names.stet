// Decides when two spellings name the same holder, group or form.
import unicode

fn is_word_part(c: Char) -> Bool {
  c is 'a'..='z' | 'A'..='Z' | '0'..='9' or (c > '\u{7f}' and not c.is_space())
}

// Names are matched and put in order by their keys. A key leaves out case, and what can't be seen:
// invisible characters, and the kind and number of spaces. It's empty for a blank name.
//
// It also leaves out a ' that doesn't follow a word, because the balances put one before whatever a
// spreadsheet would run as a formula.
pub fn name_key(name: Str) -> Text {
  var kept = "", is_in_word = false
  for c in name.chars {
    if unicode.is_default_ignorable(c) or (c == '\'' and not is_in_word) { continue }

    kept.push_char(c)
    is_in_word = is_word_part(c)
  }

  unicode.name_key(unicode.words(kept).join(" "))
}
