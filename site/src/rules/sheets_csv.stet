// Answer sheets as a spreadsheet has them: a row of headings, the key, and a row for each student.
import csv
import unicode
import ./exam { Exam, Question, Student }
import ./marking { Answer, Choice }

// More dots than this would be unreadable.
const max_questions = 300

// A row's answers come after its name and its class.
const first_answer = 2

pub data Unreadable { reason: Text }

data Row { line: Size, cells: List<Text> }

pub fn read_exam(text: Str) -> Exam {
  rows = filled_rows(text) catch e { fail Unreadable { reason: "This isn't a CSV file: {e}" } }
  if rows.size < 3 {
    fail Unreadable { reason: "The file needs headings, a key and at least one student." }
  }

  width = rows[0].cells.size
  if not 1 <= width - first_answer <= max_questions {
    fail rows[0].problem(
      "expected a name, a class and 1 to {max_questions} questions, with commas between."
    )
  }

  // A short row isn't padded, since a lost answer would then pass for a blank one.
  if rows.first_where(row => row.cells.size != width) is some(uneven) {
    fail uneven.problem("expected {width} cells, but found {uneven.cells.size}.")
  }

  Exam { questions: read_key(rows[1]), students: rows[2..].map(read_student) }
}

fn Row.problem(self, what: Str) -> Unreadable { Unreadable { reason: "Line {@line}: {what}" } }

fn filled_rows(text: Str) -> List<Row> {
  var reader = csv.reader(text, ',')
  var rows = List<Row>()
  while reader.next() {
    cells: List<Text> = reader.row.map(cell => "{unicode.trim(cell)}")
    if cells.any(cell => not cell.is_empty()) { rows.push(Row { line: reader.line, cells }) }
  }

  rows
}

fn read_key(row: Row) -> List<Question> {
  if row.cells[0].lower_ascii() != "key" {
    fail row.problem("expected the key, in a row named Key.")
  }

  var questions = List<Question>()
  for at, answer in read_answers(row) {
    :chose(printed_key) = answer else fail row.problem("question {at + 1} has no key.")
    questions.push(Question { topic: "", wording: "", options: ["", "", "", ""], printed_key })
  }

  questions
}

fn read_student(row: Row) -> Student {
  if row.cells[0].is_empty() { fail row.problem("the student has no name.") }
  class_name: Text = if row.cells[1].is_empty() { "No class" } else { row.cells[1] }
  Student { name: row.cells[0], class_name, answers: read_answers(row) }
}

fn read_answers(row: Row) -> List<Answer> {
  var answers = List<Answer>()
  for at, cell in row.cells[first_answer..] {
    answer =
      read_answer(cell) else fail row.problem("question {at + 1} should be A, B, C, D or empty.")
    answers.push(answer)
  }

  answers
}

fn read_answer(cell: Str) -> Answer? {
  if cell is "" | "-" { return Answer.blank }
  Answer.chose(try Choice.from_name(cell.lower_ascii()))
}

pub fn write_exam(exam: Exam) -> Text {
  var out = csv.Writer.for_people(',')
  out.write_row(["Name", "Class"] + List.filled_by(exam.questions.size, at => "Q{at + 1}"))
  out.write_row(
    ["Key", ""] + exam.questions.map(question => write_answer(:chose(question.printed_key)))
  )
  for student in exam.students {
    out.write_row([student.name, student.class_name] + student.answers.map(write_answer))
  }

  out.take_text()
}

table write_answer(answer: Answer) -> Text {
  :chose(choice) => choice.letter
  :blank         => ""
}
