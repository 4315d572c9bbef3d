// Small exams for the rules' tests, with sheets written as letters and "-" for a blank.
import ./exam { Exam, Question, Student }
import ./marking { Answer, Choice, Ruling, Scheme }
import ./scoring { Marked, Rubric }

fn answer_of(letter: Char) -> Answer {
  :chose(Choice.all.first_where(choice => choice.letter == "{letter}") else return :blank)
}

// Every question's printed key is A. Students are in the classes East and West by turns.
pub fn exam_of(sheets: [Str]) -> Exam {
  questions = List.filled_by(sheets[0].size, at => Question {
    number: at + 1,
    wording: "",
    options: ["", "", "", ""],
    printed_key: :a,
  })

  var students = List<Student>()
  for at, sheet in sheets {
    var answers = List<Answer>()
    for letter in sheet.chars { answers.push(answer_of(letter)) }
    students.push(Student {
      place: at,
      name: "S{at}",
      class_name: if at % 2 == 0 { "East" } else { "West" },
      answers,
    })
  }

  Exam { questions, students }
}

pub fn marked_of(sheets: [Str], scheme: Scheme = :four_minus_one) -> Marked {
  rulings = List.filled(sheets[0].size, Ruling { accepted: [:a] })
  Marked(exam_of(sheets), Rubric { rulings, scheme })
}
