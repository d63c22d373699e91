// Reads a sheet of names and kilograms, and returns its rows or the message for its mistake.
fn read_weights(text: Str) -> Text {
  var rows = ""
  Sheet { file: "a.csv", text }.each_row(["name", "kg"], row => {
    rows.add("{row.name("name").typed}={row.kg("kg")};")
  }) catch problem {
    return problem.text()
  }

  rows
}

fn line_break_at(line: Int) -> Text {
  "a.csv, line {line}: a quote isn't closed on this line. Remove the line break or the stray quote"
}

test "a sheet is read as a spreadsheet saves it" {
  expect read_weights("\u{feff}Note, KG ,Name\r\nx, 5 , Ann \r\n,,\r\n\r\n,7,\"Bo, Ltd\"\r\n")
    == "Ann=5;Bo, Ltd=7;"
}

test "a missing column is refused, even if there are no rows" {
  expect read_weights("name\n") == "a.csv: there's no kg column"
  expect read_weights("") == "a.csv: there's no name column"
}

test "malformed CSV is refused, with its line" {
  expect read_weights("name,kg\nAnn,1\nBo,1,000\n").starts_with("a.csv, line 3: ")
  expect read_weights("name,kg,KG\n").starts_with("a.csv, line 1: ")
}

test "two headings that look the same are refused, so neither column is lost" {
  expect read_weights("name,kg,{each("kg\u{a0}", "k\u{200b}g", "\u{2060} kg")}\n")
    == read_weights("name,kg,kg\n")
}

test "a heading that looks different is another column" {
  expect read_weights("name,{each("k g", "k\u{a0}g", "'kg", "kg?")}\n")
    == "a.csv: there's no kg column"
}

test "kilograms are never guessed at" {
  kg = each("", "-1", "1.5", "5.0", "1E+3", "1 000", ".", "9223372036854775808")
  expect read_weights("name,kg\nAnn,{kg}\n")
    == "a.csv, line 2: kg must be a whole number of kilograms, in digits alone, but is \"{kg}\""
}

test "a name is one line that isn't blank" {
  expect read_weights("name,kg\n ,1\n") == "a.csv, line 2: name is blank"
  expect read_weights("name,kg\n\"A\nB\",1\n") == line_break_at(2)
  expect read_weights("name,kg\nA\u{2028}B,1\n")
    == "a.csv, line 2: name has a line break or another control character"
}

test "wherever two stray quotes are, the sheet is refused or every row is read" {
  var cells = "a,name,b,kg,c,x,Ann,x,1,x,x,Bo,x,2,x,x,Cy,x,3,x".split(',').map(cell => "{cell}")
  (opening, closing) = (each(0..cells.size), each(0..cells.size))
  cells[opening] = "\"{cells[opening]}"
  cells[closing] = "{cells[closing]}\""
  outcome =
    read_weights(List.filled_by(4, r => cells[5 * r..5 * r + 5].join(",")).join(each("\n", "\r\n")))
  expect outcome.starts_with("a.csv") or outcome == "Ann=1;Bo=2;Cy=3;"
}

test "a line break in any cell is a mistake at the line where its row begins" {
  gap = each("\n", "\r\n", "\r", "\n\n")
  (rest, line) = each(
    ("name,kg,\"Postal{gap}address\"\nAnn,1,x", 1),
    ("name,\"kg{gap}\"", 1),
    ("\n\nname,kg,\"kg{gap}\"", 3),
    ("name,kg,note\nAnn,1,\"5 Quay Road, Docks{gap}Lerwick, Shetland\"", 2),
    ("name,kg\nAnn,1\n\nBo,\"{gap}2\"", 4),
    ("name,kg\n,\"{gap}\"", 2),
  )
  expect read_weights("{each("", "\u{feff}")}{rest}") == line_break_at(line)
}

test "a stray quote is reported at its own line, and not where the reading goes wrong" {
  later = each("Bo,2,x", `Bo,2,"x"`, `Bo",2,x`)
  expect read_weights("name,kg,note\nAnn,1,\"x\nCy,3,x\n{later}\n") == line_break_at(2)
}

test "a cell may still have quoted commas and doubled quotes" {
  expect read_weights("name,kg,\"Road, town\"\nAnn,1,\"late, see log\"\nBo,2,\"mesh 6\"\"\"\n")
    == "Ann=1;Bo=2;"
}

// What reading a sheet should come to: each line is read with nothing but the headings for company,
// so no line can affect another. Empty lines stand in for the rest, to keep its number.
fn read_each_line_alone(lines: [Text]) -> Text {
  var rows = ""
  for i, line in lines {
    outcome = read_weights(if i == 0 { line } else { "{lines[0]}{"\n".repeat(i)}{line}" })
    if outcome.starts_with("a.csv") { return outcome }

    rows.add(outcome)
  }

  rows
}

table Note       | typed: Str {
  empty          | ""
  plain          | "x"
  ditto          | `"`
  opening        | `"x`
  closing        | `x"`
  opening_comma  | `"x, y`
  closing_comma  | `x, y"`
  quoted_comma   | `"x, y"`
  doubled_quotes | `"6"""`
}

// The sheet has an ignored column at each end, and `notes` fill those, starting with the headings.
fn expect_lines_read_apart(notes: [(Note, Note)], ending: Str) {
  lines = List.filled_by(notes.size, i => {
    middle = if i == 0 { "name,kg" } else { "Ann,{i}" }
    "{notes[i].0.typed},{middle},{notes[i].1.typed}"
  })

  expect read_weights(lines.join(ending)) == read_each_line_alone(lines)
}

test "whatever quotes two lines have, each is read as its own row or refused at its line" {
  (above, ending) = (each(0, 1), each("\n", "\r\n"))
  pairs = Note.all.flat_map(left => Note.all.map(right => (left, right)))
  for first in pairs {
    for second in pairs {
      expect_lines_read_apart(
        List.filled(above, (Note.empty, Note.empty)) + [first, second],
        ending,
      )
    }
  }
}

test "each line of any sheet is read as its own row or refused at its line" (
  rows: List<(Note, Note)>,
) {
  expect_lines_read_apart([(Note.empty, Note.empty)] + rows, each("\n", "\r\n"))
}
