// Reads answer sheets as a spreadsheet has them: a row of headings, the key, a row for each
// student, and perhaps a row of subjects.
import unicode
import ../exam { Absentee, Exam, Question, Student }
import ../marking { Answer, Choice }
import ./meaning {
  are_absentees_of, are_students_of, first_spelling, has_subjects_named_in, is_read_in_full_from,
  is_wholly_blank, spells_a_choice, spells_answer, spells_answers, without_subject_row,
}
import ./numbering { question_numbers }
import ./rows { Row, Unreadable, filled_rows, first_answer }
import ./subject_row { split_into_subjects, take_subject_row }

// More dots than this would be unreadable.
const max_questions = 300

pub fn read_exam(text: Str) -> Exam {
  claim if succeeds {
    is_read_in_full_from(result, without_subject_row(filled_rows(text)))
  }

  // Nothing after a Subject row's name is passed over, or given to another column.
  claim if succeeds {
    every at, row in filled_rows(text) {
      at == 0 or not row.is_subject_row() or has_subjects_named_in(result, row, 1)
    }
  }

  read_rows(filled_rows(text))
}

pub fn read_rows(take rows: List<Row>) -> Exam {
  subject_row = take_subject_row(edit rows)
  if subject_row is some(row) and row.cells.get(1) is some(class) and not class.is_empty() {
    fail row.problem("the subjects start in the third column, since the second is for the class.")
  }

  read_table(rows, subject_row)
}

// Reads the headings, the key and the sheets, from rows that the Subject row is no longer among.
pub fn read_table(rows: [Row], subject_row: Row?) -> Exam {
  claim if succeeds { is_read_in_full_from(result, rows) }
  claim if succeeds and subject_row is some(row) {
    has_subjects_named_in(result, row, first_answer)
  }

  if rows.size < 3 {
    fail Unreadable { reason: "The file needs headings, a key and at least one student." }
  }

  width = rows[0].cells.size
  if not 1 <= width - first_answer <= max_questions {
    fail rows[0].problem(
      "expected a name, a class and 1 to {max_questions} questions, with commas between."
    )
  }

  // A short row isn't padded, since a lost answer would then pass for a blank one.
  if subject_row is some(row) { row.check_width(width) }
  for row in rows { row.check_width(width) }

  numbers = question_numbers(rows[0].cells[first_answer..])
  questions = read_key(rows[1], numbers)
  (students, absent) = read_sheets(rows[2..], numbers)
  if students.is_empty() {
    fail Unreadable { reason: "Everyone in this file is absent, since no sheet has an answer." }
  }

  exam = Exam { questions, students, absent }
  if subject_row is some(row) { split_into_subjects(exam, row) } else { exam }
}

fn read_key(row: Row, numbers: [Int]) -> List<Question> {
  require row.cells.size == first_answer + numbers.size
  claim if succeeds { result.map(question => question.number) == numbers }
  claim if succeeds {
    spells_answers(row, result.map(question => Answer.chose(question.printed_key)))
  }

  claim if succeeds { row.cells.count(spells_a_choice) == result.size }

  if not row.is_key_row() { fail row.problem("expected the key, in a row named Key.") }

  // A letter here means that the file has no column for the class.
  if read_answer(row.cells[1]) is some(:chose(_)) {
    fail row.problem("the key should start in the third column, since the second is for the class.")
  }

  var questions = List<Question>()
  for at, answer in read_answers(row, numbers) {
    number = numbers[at]
    :chose(printed_key) = answer else fail row.problem("question {number} has no key.")
    questions.push(Question { number, wording: "", options: ["", "", "", ""], printed_key })
  }

  questions
}

fn read_sheets(rows: [Row], numbers: [Int]) -> (List<Student>, List<Absentee>) {
  require rows.all(row => row.cells.size == first_answer + numbers.size)
  claim if succeeds {
    are_students_of(rows.filter(row => not is_wholly_blank(row)), result.0)
      and are_absentees_of(rows.filter(row => is_wholly_blank(row)), result.1)
  }

  claim if succeeds {
    result.0.all(student => student.name.lower_ascii() != "key")
      and result.1.all(absentee => absentee.name.lower_ascii() != "key")
  }

  classes = first_spellings(rows.map(class_in))
  var students = List<Student>(), absent = List<Absentee>()
  for at, row in rows {
    invariant are_students_of(rows[..at].filter(done => not is_wholly_blank(done)), students)
    invariant are_absentees_of(rows[..at].filter(done => is_wholly_blank(done)), absent)

    student = read_student(row, at, classes[at], numbers)
    if student.answers.all(answer => answer == :blank) {
      absent.push(student.as_absent())
    } else {
      students.push(student)
    }
  }

  (students, absent)
}

fn class_in(row: Row) -> Text {
  require row.cells.size >= first_answer

  if row.cells[1].is_empty() { "No class" } else { row.cells[1] }
}

// Respells each name as the first one that differs from it only in capitals.
fn first_spellings(names: [Text]) -> List<Text> {
  claim result.size == names.size
  claim every at, name in names {
    first_spelling(names, unicode.fold_simple(name)) == result[at]
  }

  // No class is split, and no two different ones are merged.
  claim every i, one in names {
    every j, other in names {
      (result[i] == result[j]) == (unicode.fold_simple(one) == unicode.fold_simple(other))
    }
  }

  var first = Map<Text, Text>()
  for at, name in names {
    invariant every folded: Text { first.get(folded) == first_spelling(names[..at], folded) }

    _ = first.get_or_insert(unicode.fold_simple(name), name)
  }

  names.map(name => first[unicode.fold_simple(name)])
}

fn read_student(row: Row, place: Size, class_name: Str, numbers: [Int]) -> Student {
  require row.cells.size == first_answer + numbers.size
  claim if succeeds {
    spells_answers(row, result.answers) and result.name == row.cells[0]
  }

  claim if succeeds { result.name.lower_ascii() != "key" }

  if row.cells[0].is_empty() { fail row.problem("the student has no name.") }
  if row.is_key_row() { fail row.problem("there's a key already.") }
  Student { place, name: row.cells[0], class_name, answers: read_answers(row, numbers) }
}

fn read_answers(row: Row, numbers: [Int]) -> List<Answer> {
  require row.cells.size == first_answer + numbers.size
  claim if succeeds { spells_answers(row, result) }
  claim fails == row.cells[first_answer..].any(cell => read_answer(cell) is none)

  var answers = List<Answer>()
  for at, cell in row.cells[first_answer..] {
    answer = read_answer(cell)
      else fail row.problem("question {numbers[at]} should be A, B, C, D or empty.")
    answers.push(answer)
  }

  answers
}

pub fn read_answer(cell: Str) -> Answer? {
  // A letter is never taken for a blank, and nor is anything that can't be read.
  claim every answer: Answer { (result == answer) == spells_answer(cell, answer) }

  if cell is "" | "-" { return Answer.blank }
  Answer.chose(try Choice.from_name(cell.lower_ascii()))
}
