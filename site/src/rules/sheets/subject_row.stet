// The optional row that gives each question's subject. It goes just above or just below the key.
import unicode
import ../exam { Exam, Question }
import ./meaning { has_subjects_named_in, without_subject_row }
import ./rows { Row, Unreadable, first_answer }

const max_subjects = 10

// Takes out the Subject row, if there is one, which leaves a file as it would be without it.
pub fn take_subject_row(edit rows: List<Row>) -> Row? {
  claim if succeeds { rows == without_subject_row(old rows) }
  claim if succeeds {
    every at, row in old rows { at == 0 or not row.is_subject_row() or result == row }
  }

  misplaced = "the Subject row goes after the headings, just above or just below the key."

  // Headings may start with that word too, but they go on to head the class.
  headings = rows.first() else return none
  if headings.is_subject_row() and headings.cells.get(1) == "" { fail headings.problem(misplaced) }

  at = 1 + (try rows[1..].find_where(row => row.is_subject_row()))
  if at > 2 or (at == 2 and not rows[1].is_key_row()) { fail rows[at].problem(misplaced) }
  if rows[at + 1..].first_where(row => row.is_subject_row()) is some(second) {
    fail second.problem("there's a Subject row already.")
  }

  prove rows[1..] == rows[1..at] + [rows[at]] + rows[at + 1..]
  rows.remove(at)
}

pub fn split_into_subjects(take exam: Exam, row: Row) -> Exam {
  require row.cells.size == first_answer + exam.questions.size
  claim if succeeds { has_subjects_named_in(result, row, first_answer) }
  claim if succeeds {
    result.students == exam.students
      and result.absent == exam.absent
      and result.questions.size == exam.questions.size
      and every at, question in exam.questions {
        result.questions[at].printed_key == question.printed_key
          and result.questions[at].number == question.number
      }
  }

  if row.cells[first_answer].is_empty() {
    fail row.problem("question {exam.questions[0].number} has no subject.")
  }

  (subjects, positions) = read_subjects(row.cells[first_answer..])
  if subjects.size > max_subjects {
    fail row.problem("expected at most {max_subjects} subjects, but found {subjects.size}.")
  }

  questions =
    List.filled_by(positions.size, at => Question { ..exam.questions[at], subject: positions[at] })
  split = Exam { ..exam, questions, subjects }
  for subject, name in split.subjects {
    if split.sitters(subject).is_empty() {
      fail Unreadable { reason: "Nobody answered a question in {name}." }
    }
  }

  split
}

// Returns the subjects, and the position among them of each cell's.
fn read_subjects(cells: [Text]) -> (List<Text>, List<Size>) {
  require cells.size >= 1 and not cells[0].is_empty()
  claim result.1.size == cells.size and result.0.all_distinct(name => unicode.fold_simple(name))
  claim every at, cell in cells {
    result.1[at] < result.0.size
      and if cell.is_empty() {
        result.1[at] == result.1[at - 1]
      } else {
        unicode.fold_simple(result.0[result.1[at]]) == unicode.fold_simple(cell)
      }
  }

  var subjects = List<Text>(), positions = List<Size>()
  for at, cell in cells {
    if cell.is_empty() {
      positions.push(positions[at - 1])
      continue
    }

    known = subjects.find_where(name => unicode.fold_simple(name) == unicode.fold_simple(cell))
    positions.push(known else subjects.size)
    if known is none { subjects.push(cell) }
  }

  (subjects, positions)
}
