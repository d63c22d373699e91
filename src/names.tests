// A name as it may be retyped in capitals or in small letters, by Unicode's default rules or by the
// Turkish ones, and with its accents joined or apart.
fn retypings(name: Str) -> List<Text> {
  cased = [
    unicode.upper(name),
    unicode.lower(name),
    unicode.upper(name.replace("i", "İ")),
    unicode.lower(name.replace("İ", "i").replace("I", "ı")),
  ]
  cased.flat_map(each => [unicode.nfc(each), unicode.nfd(each)])
}

fn expect_one_key(name: Str) {
  for other in retypings(name) { expect name_key(other) == name_key(name) }
}

test "every character of every alphabet matches itself in its other cases" {
  for code in 0..0x2_0000 {
    c = Char.of(u32(code)) else continue
    if unicode.is_upper(c) or unicode.is_lower(c) or unicode.lower_char(c) != c {
      expect_one_key("{c}")
      expect_one_key("a{c}b")
    }
  }
}

const accents: List<Text> = ["", "\u{301}", "\u{307}", "\u{323}", "\u{328}", "\u{200b}"]

test "the four i's are one letter, whatever accents are on them" {
  marks = "{accents[each(0..accents.size)]}{accents[each(0..accents.size)]}"
  for letter in "iIıİ".chars {
    expect name_key("K{letter}{marks}r") == name_key("Ki{marks}r")
    expect_one_key("K{letter}{marks}r")
  }
}

test "an invisible character between two accents is ignored, even if folding makes one a letter" {
  expect name_key("α\u{345}\u{200b}\u{301}") == name_key("α\u{345}\u{301}")
}

test "any accent but a dot counts on an i, and a dot counts on another letter" {
  keys = ["iz", "íz", "îz", "ïz", "įz", "ịz", "iż", "iéz", "iėz", "iez"].map(name => name_key(name))
  expect Set.of(keys).size == keys.size
}

test "in the order of name, every i comes between h and j, and an accented letter after z" {
  names: List<Text> = ["Hz", "ıa", "İb", "ic", "Id", "Ja", "Zed", "Ása"]
  expect names.reversed().sorted_by(name => name_key(name)) == names
}
