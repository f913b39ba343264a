// What the readers of the input files share.
import csv
import unicode

// A mistake that stops the whole run, since holding one ballot wouldn't contain it.
pub data BadInput { message: Text }

pub fn bad_input(take message: Text) -> BadInput { BadInput { message } }

// A CSV file with a header, which is read a row at a time.
pub type Sheet { reader: csv.Reader }

pub fn Sheet.open(text: Str, needed_columns: [Str]) -> Sheet {
  var reader = csv.named_reader(text, ',') catch e { fail bad_input("{e}") }
  reader.rename_columns(name => name.trim().lower_ascii()) catch e { fail bad_input("{e}") }
  for column in needed_columns {
    if not reader.names.any(name => name == column) {
      fail bad_input("there's no \"{column}\" column")
    }
  }

  Sheet { reader }
}

// Passes over rows with nothing in them, which spreadsheets often leave at the end.
pub fn Sheet.next(edit self) -> Bool {
  loop {
    has_row = @reader.next() catch e { fail bad_input("{e}") }
    if not has_row { return false }
    if @reader.row.any(cell => not cell.is_blank()) { return true }
  }
}

// A column that the file leaves out is empty.
pub fn Sheet.cell(self, column: Str) -> Str { unicode.trim(@reader.get(column) else "") }

pub fn Sheet.required(self, column: Str) -> Str {
  cell = @cell(column)
  if cell.is_empty() { fail @mistake("{column} is empty") }
  cell
}

pub fn Sheet.mistake(self, message: Str) -> BadInput { bad_input("line {@reader.line}: {message}") }
