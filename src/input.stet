// What the readers of the input files share.
import csv
import unicode

// A mistake that stops the whole run, since holding one ballot wouldn't contain it.
pub data BadInput { message: Text }

pub fn bad_input(take message: Text) -> BadInput { BadInput { message } }

pub fn mistake_at(line: Int, message: Str) -> BadInput { bad_input("line {line}: {message}") }

// A CSV file with a header, which is read a row at a time.
pub type Sheet {
  reader: csv.Reader,
  needed_columns: List<Text>,
  used_column_count: Int,  // leaves out notes, and any other columns that are ignored
}

// The header of a file that was joined to another may still have its byte-order mark.
fn column_name(heading: Str) -> Text { heading.trim_prefix("\u{feff}").trim().lower_ascii() }

pub fn Sheet.open(text: Str, needed_columns: [Str], optional_columns: [Str] = []) -> Sheet {
  var reader = csv.named_reader(text, ',') catch e { fail bad_input("{e}") }
  reader.rename_columns(column_name) catch e { fail bad_input("{e}") }
  for column in needed_columns {
    if not reader.names.any(name => name == column) {
      fail bad_input("there's no \"{column}\" column")
    }
  }

  used_column_count =
    reader.names.count(name => needed_columns.has(name) or optional_columns.has(name))
  Sheet { reader, needed_columns: needed_columns.map(column => copy column), used_column_count }
}

fn Sheet.is_at_header(self) -> Bool {
  @needed_columns.all(column => @reader.row.any(cell => column_name(cell) == column))
}

// Two stray quotes, such as ditto marks, are valid CSV: they make one cell of all that's between
// them. So a row is suspect if several of its lines have enough commas to be rows themselves.
fn Sheet.may_hide_rows(self) -> Bool {
  if not @reader.row.any(cell => cell.has('\n')) { return false }
  @reader.row.join(",").lines().count(line => line.split(',').count() >= @used_column_count) > 1
}

// Passes over rows with nothing in them, which spreadsheets often leave at the end.
pub fn Sheet.next(edit self) -> Bool {
  loop {
    has_row = @reader.next() catch e { fail bad_input("{e}") }
    if not has_row { return false }
    if @is_at_header() { fail @mistake("this is a second header") }
    if @may_hide_rows() {
      fail @mistake("a quoted cell may hide other rows, so close its quote on this line")
    }

    if @reader.row.any(cell => not cell.is_blank()) { return true }
  }
}

// A column that the file leaves out is empty.
pub fn Sheet.cell(self, column: Str) -> Str { unicode.trim(@reader.get(column) else "") }

pub fn Sheet.required(self, column: Str) -> Str {
  cell = @cell(column)
  if cell.is_empty() { fail @mistake("{column} is empty") }
  cell
}

pub fn Sheet.line(self) -> Int { @reader.line }

pub fn Sheet.mistake(self, message: Str) -> BadInput { mistake_at(@reader.line, message) }
