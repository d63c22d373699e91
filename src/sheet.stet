// Reads the CSV files that staff keep, and says where any mistake is.
import csv
import unicode
import ./names { name_key }
import ./units { Kg, Percent }

pub data Problem { file: Text, line: Int?, message: Text }

Problem is Shown {
  fn text(self) -> Text {
    if @line is some(line) { "{@file}, line {line}: {@message}" } else { "{@file}: {@message}" }
  }
}

pub data Sheet { file: Text, text: Text }

pub type Row { file: Str, reader: read csv.Reader }

pub fn Sheet.problem(self, message: Str) -> Problem { Problem { file: @file, line: none, message } }

fn Sheet.malformed(self, error: csv.ParseError) -> Problem {
  Problem { file: @file, line: error.line, message: "{error.kind.message()}" }
}

fn Sheet.stray_quote(self, line: Int) -> Problem {
  Problem { file: @file, line, message: "a stray quote joins this row to a later one" }
}

// Two stray quotes, such as ditto marks, make one cell of all that's between them. Unlike a note of
// several lines, that cell starts with the rest of one row, and ends with the start of another.
fn Sheet.check_quotes(self, cells: [Text], line: Int) {
  for column, cell in cells {
    (before, some(last_line)) = cell.cut_last('\n') else continue
    (first_line, _) = before.cut('\n')
    if first_line.count(",") == cells.size - 1 - column and last_line.count(",") == column {
      fail @stray_quote(line)
    }
  }
}

fn Sheet.reader(self) -> csv.Reader {
  var reader = csv.named_reader(@text, ',') catch e { fail @malformed(e) }
  reader.rename_columns(name => name.trim().lower_ascii()) catch e { fail @malformed(e) }
  @check_quotes(reader.names, reader.line)
  reader
}

pub fn Sheet.has_column(self, column: Str) -> Bool { @reader().names.any(name => name == column) }

// The sheet needs all of `columns`, in any order, and may have others. Blank rows are skipped.
pub fn Sheet.each_row(self, columns: [Str], handle: fn(Row) fails Problem) {
  for column in columns {
    if not @has_column(column) { fail @problem("there's no {column} column") }
  }

  var reader = @reader(), has_rows = false
  headings_line = reader.line
  while reader.next() catch e { fail @malformed(e) } {
    has_rows = true
    @check_quotes(reader.row, reader.line)
    if not reader.row.all(cell => cell.is_blank()) { handle(Row { file: @file, reader }) }
  }

  // If a heading swallowed every row, none is left to show how many columns there should be.
  if not has_rows and reader.names.any(name => name.contains("\n")) {
    fail @stray_quote(headings_line)
  }
}

pub fn Row.problem(self, message: Str) -> Problem {
  Problem { file: @file, line: @reader.line, message }
}

fn Row.cell(self, column: Str) -> Str {
  unicode.trim(@reader.get(column) else panic("the sheet has this column"))
}

// Names are printed in statements, so one mustn't be able to forge a line there.
pub fn Row.name(self, column: Str) -> Text {
  name = @cell(column)
  if name_key(name).is_empty() { fail @problem("{column} is blank") }
  if name.char_list().any(c => c.is_unsafe_to_print()) {
    fail @problem("{column} has a line break or another control character")
  }

  name
}

// Reads a cell that holds one of a few words, in any case. `parse` gets it in lower case.
pub fn Row.word<T: Owned>(self, column: Str, expected: Str, parse: fn(Str) -> T?) -> T {
  cell = @cell(column)
  parse(cell.lower_ascii()) else fail @problem("{column} must be {expected}, but is \"{cell}\"")
}

// Reads a cell of digits and a point with `parse`. An exponent is refused, since a spreadsheet that
// saves 1.23E+11 has already lost digits.
pub fn Row.number<T: Owned>(self, column: Str, expected: Str, parse: fn(Str) -> T?) -> T {
  cell = @cell(column)
  is_plain = cell.bytes.all(byte => byte.is_digit() or byte == '.')
  if is_plain and parse(cell) is some(number) { return number }

  fail @problem("{column} must be {expected}, but is \"{cell}\"")
}

pub fn Row.kg(self, column: Str) -> Kg {
  @number(column, "a whole number of kilograms, in digits alone", units.read_kg)
}

pub fn Row.percent(self, column: Str) -> Percent {
  @number(column, "from 0 to 100, with at most 4 decimal places", units.read_percent)
}
