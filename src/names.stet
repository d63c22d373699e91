// Decides when two spellings name the same holder, group or form.
import unicode

// Names are matched and put in order by their keys. A key leaves out case, and what can't be seen:
// invisible characters, and the kind and number of spaces. It's empty for a blank name.
pub fn name_key(name: Str) -> Text {
  var visible = ""
  for c in name.chars {
    if not unicode.is_default_ignorable(c) { visible.push_char(c) }
  }

  unicode.name_key(unicode.words(visible).join(" "))
}
