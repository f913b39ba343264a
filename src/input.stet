// What the readers of the input files share.
import csv
import unicode

// A mistake that stops the whole run, since holding one ballot wouldn't contain it.
pub data BadInput { message: Text }

pub fn bad_input(take message: Text) -> BadInput { BadInput { message } }

pub fn mistake_at(line: Int, message: Str) -> BadInput { bad_input("line {line}: {message}") }

pub fn BadInput.in_file(self, file: Str) -> BadInput { bad_input("{file}: {@message}") }

// The header of a file that was joined to another may still have its byte-order mark.
fn trim_heading(heading: Str) -> Str { unicode.trim(heading.trim_prefix("\u{feff}")) }

const line_breaks = ascii_set("\r\n")
const line_break_message = "a cell has a line break, so a stray quote may be hiding rows"

// Two stray quotes, such as ditto marks, are valid CSV: they make one cell of all that's between
// them. That can't be told from a real note, so each row has to be one line.
fn check_one_line(cells: [Text], line: Int) {
  if cells.any(cell => cell.find_in(line_breaks) is not none) {
    fail mistake_at(line, line_break_message)
  }
}

fn read_row(edit reader: csv.Reader) -> Bool {
  has_row = reader.next() catch e {
    // The row has run on past its first line, which is the one to mend.
    if e.line > reader.line { fail mistake_at(reader.line, line_break_message) }
    fail bad_input("{e}")
  }

  if has_row { check_one_line(reader.row, reader.line) }
  has_row
}

// A CSV file that's been read as far as the end of its header.
pub type Header { reader: csv.Reader }

// A named reader that fails doesn't say where its header starts, or whether that ran past one line.
fn mistake_in_header(text: Str, error: csv.ParseError) -> BadInput {
  var reader = csv.reader(text, ',')
  _ = read_row(edit reader) catch mistake { return mistake }
  bad_input("{error}")
}

pub fn Header.read(text: Str) -> Header {
  var reader = csv.named_reader(text, ',') catch e { fail mistake_in_header(text, e) }
  check_one_line(reader.names, reader.line)
  reader.rename_columns(heading => trim_heading(heading).lower_ascii()) catch e {
    fail bad_input("{e}")
  }

  Header { reader }
}

pub fn Header.has(self, column: Str) -> Bool { @reader.names.any(name => name == column) }

pub fn Header.mistake(self, message: Str) -> BadInput { mistake_at(@reader.line, message) }

// A CSV file that has the columns that it needs, and is read a row at a time.
pub type Sheet { reader: csv.Reader, needed_columns: List<Text> }

pub fn Sheet.below(take header: Header, needed_columns: [Text]) -> Sheet {
  for column in needed_columns {
    if not header.has(column) { fail bad_input("there's no \"{column}\" column") }
  }

  Sheet { reader: header.reader, needed_columns }
}

pub fn Sheet.open(text: Str, needed_columns: [Text]) -> Sheet {
  Sheet.below(Header.read(text), needed_columns)
}

// Says whether this row could be the header of a file with these columns.
pub fn Sheet.is_at_header(self, columns: [Text]) -> Bool {
  columns.all(column => @reader.row.any(cell => trim_heading(cell).equals_no_case_ascii(column)))
}

// Passes over rows with nothing in them, which spreadsheets often leave at the end.
pub fn Sheet.next(edit self) -> Bool {
  while read_row(edit @reader) {
    if @is_at_header(@needed_columns) { fail @mistake("this is a second header") }
    if @reader.row.any(cell => not cell.is_blank()) { return true }
  }

  false
}

// A column that the file leaves out is empty.
pub fn Sheet.cell(self, column: Str) -> Str { unicode.trim(@reader.get(column) else "") }

pub fn Sheet.required(self, column: Str) -> Str {
  cell = @cell(column)
  if cell.is_empty() { fail @mistake("{column} is empty") }
  cell
}

pub fn Sheet.line(self) -> Int { @reader.line }

pub fn Sheet.mistake(self, message: Str) -> BadInput { mistake_at(@reader.line, message) }
