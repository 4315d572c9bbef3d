// What earlier versions saved still has to open, though the reader would now refuse some of it.
import ../exam { Exam }
import ./reader { read_exam, read_rows, read_table }
import ./rows { Row, filled_rows }

pub fn read_saved_exam(text: Str) -> Exam {
  claim if read_exam(text) returns opened { succeeds and result == opened }

  read_rows(without_subject_class(filled_rows(text))) catch _ {
    // Some versions took a row named Subject for a student's.
    read_table(filled_rows(text), none)
  }
}

// Some versions passed over a Subject row's class cell. The headings keep theirs, whatever they
// start with.
fn without_subject_class(take rows: List<Row>) -> List<Row> {
  for at in 1..rows.size {
    if rows[at].is_subject_row() and rows[at].cells.size > 1 { rows[at].cells[1] = "" }
  }

  rows
}
