// Reads the CSV files that staff keep, and says where any mistake is.
import csv
import unicode
import ./names { Name, visible }
import ./units { Kg, Percent }

pub data Problem { file: Text, line: Int?, message: Text }

Problem is Shown {
  fn text(self) -> Text {
    if @line is some(line) { "{@file}, line {line}: {@message}" } else { "{@file}: {@message}" }
  }
}

pub data Sheet { file: Text, text: Text }

pub type Row { file: Str, reader: read csv.Reader }

pub fn Sheet.problem(self, message: Str) -> Problem { Problem { file: @file, line: none, message } }

// Two stray quotes make one cell of all the rows between them, and that can't be told from a note
// of several lines. So the headings and each row have to be on one line.
fn Sheet.line_break(self, line: Int) -> Problem {
  message = "a quote isn't closed on this line. Remove the line break or the stray quote"
  Problem { file: @file, line, message }
}

fn Sheet.check_one_line(self, cells: [Text], line: Int) {
  if cells.any(cell => cell.has('\n') or cell.has('\r')) { fail @line_break(line) }
}

fn ends_inside_quotes(line: Str) -> Bool {
  _ = csv.rows(line, ',') catch error { return error.kind is :unclosed_quote }
  false
}

// A row that runs past its first line may go wrong on a later one, but the break came first.
fn Sheet.malformed(self, error: csv.ParseError) -> Problem {
  if @text.lines().first_items(error.line).find_where(ends_inside_quotes) is some(index) {
    return @line_break(index + 1)
  }

  Problem { file: @file, line: error.line, message: "{error.kind.message()}" }
}

// A pasted heading may bring along what nobody can see, and an optional column would then be
// ignored.
fn column_name(heading: Str) -> Text { unicode.trim(visible(heading)).lower_ascii() }

fn Sheet.reader(self) -> csv.Reader {
  var reader = csv.named_reader(@text, ',') catch e { fail @malformed(e) }
  @check_one_line(reader.names, reader.line)
  reader.rename_columns(column_name) catch e { fail @malformed(e) }
  reader
}

pub fn Sheet.has_column(self, column: Str) -> Bool { @reader().names.any(name => name == column) }

// The sheet needs all of `columns`, in any order, and may have others. Blank rows are skipped.
pub fn Sheet.each_row(self, columns: [Str], handle: fn(Row) fails Problem) {
  for column in columns {
    if not @has_column(column) { fail @problem("there's no {column} column") }
  }

  var reader = @reader()
  while reader.next() catch e { fail @malformed(e) } {
    @check_one_line(reader.row, reader.line)
    if not reader.row.all(cell => cell.is_blank()) { handle(Row { file: @file, reader }) }
  }
}

pub fn Row.problem(self, message: Str) -> Problem {
  Problem { file: @file, line: @reader.line, message }
}

fn Row.cell(self, column: Str) -> Str {
  unicode.trim(@reader.get(column) else panic("the sheet has this column"))
}

pub fn Row.name(self, column: Str) -> Name {
  cell = @cell(column)
  Name.read(cell) catch flaw {
    fail @problem(match flaw {
      :blank => "{column} is blank"
      :control_character => "{column} has a line break or another control character"
      :mixed_alphabets => "{column} \"{cell}\" has a Latin letter next to a Greek or Cyrillic one, so it could pass for another name"
    })
  }
}

// Reads a cell that holds one of a few words, in any case. `parse` gets it in lower case.
pub fn Row.word<T: Owned>(self, column: Str, expected: Str, parse: fn(Str) -> T?) -> T {
  cell = @cell(column)
  parse(cell.lower_ascii()) else fail @problem("{column} must be {expected}, but is \"{cell}\"")
}

// Reads a cell of digits and a point with `parse`. An exponent is refused, since a spreadsheet that
// saves 1.23E+11 has already lost digits.
pub fn Row.number<T: Owned>(self, column: Str, expected: Str, parse: fn(Str) -> T?) -> T {
  cell = @cell(column)
  is_plain = cell.bytes.all(byte => byte.is_digit() or byte == '.')
  if is_plain and parse(cell) is some(number) { return number }

  fail @problem("{column} must be {expected}, but is \"{cell}\"")
}

pub fn Row.kg(self, column: Str) -> Kg {
  @number(column, "a whole number of kilograms, in digits alone", units.read_kg)
}

pub fn Row.percent(self, column: Str) -> Percent {
  @number(column, "from 0 to 100, with at most 4 decimal places", units.read_percent)
}
