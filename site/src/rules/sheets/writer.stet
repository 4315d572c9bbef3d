// Writes an exam as a file that the reader takes, which is how the example is made.
import csv
import ../exam { Exam }
import ../marking { Answer }
import ./reader { read_answer }

pub fn write_exam(exam: Exam) -> Text {
  var out = csv.Writer.for_people(',')
  out.write_row(["Name", "Class"] + exam.questions.map(question => "Q{question.number}"))
  if not exam.subjects.is_empty() {
    out.write_row(["Subject", ""] + exam.questions.map(question => exam.subjects[question.subject]))
  }

  out.write_row(
    ["Key", ""] + exam.questions.map(question => write_answer(:chose(question.printed_key)))
  )
  for student in exam.students {
    out.write_row([student.name, student.class_name] + student.answers.map(write_answer))
  }

  for absentee in exam.absent {
    out.write_row(
      [absentee.name, absentee.class_name] + exam.questions.map(_ => write_answer(:blank))
    )
  }

  out.take_text()
}

table write_answer(answer: Answer) -> Text {
  :chose(choice) => choice.letter
  :blank         => ""
}

pub proof fn answers_read_back(answer: Answer) { claim read_answer(write_answer(answer)) == answer }
