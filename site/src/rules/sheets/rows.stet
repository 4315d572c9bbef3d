// Splits a CSV file into rows of trimmed cells.
import csv
import unicode

// A row's answers come after its name and its class.
pub const first_answer = 2

pub data Unreadable { reason: Text }

pub data Row { line: Size, cells: List<Text> }

// Leaves out the rows that have nothing in them.
pub fn filled_rows(text: Str) -> List<Row> {
  var reader = csv.reader(text, ',')
  var rows = List<Row>()
  while reader.next() catch e { fail Unreadable { reason: "This isn't a CSV file: {e}" } } {
    cells: List<Text> = reader.row.map(cell => "{unicode.trim(cell)}")
    if cells.any(cell => not cell.is_empty()) { rows.push(Row { line: reader.line, cells }) }
  }

  rows
}

pub fn Row.is_key_row(self) -> Bool { @is_named("key") }

pub fn Row.is_subject_row(self) -> Bool { @is_named("subject") }

fn Row.is_named(self, name: Str) -> Bool {
  @cells.first() is some(first) and first.lower_ascii() == name
}

pub fn Row.problem(self, what: Str) -> Unreadable { Unreadable { reason: "Line {@line}: {what}" } }

pub fn Row.check_width(self, width: Size) {
  if @cells.size != width {
    fail @problem("expected {width} cells, but found {@cells.size}.")
  }
}
