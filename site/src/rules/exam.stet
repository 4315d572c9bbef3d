// The paper and the answer sheets. Nothing here changes once the exam has been sat.
import ./marking { Answer, Choice }

// `number` is what the paper calls it, and is only for showing.
pub data Question {
  number: Int,
  topic: Text,
  wording: Text,
  options: [Text; 4],
  printed_key: Choice,
}

pub data Student { name: Text, class_name: Text, answers: List<Answer> }

pub data Absentee { name: Text, class_name: Text }

// Questions and students are known by their positions in these lists. The absent are kept apart,
// with no answers, so that no figure can count them.
pub data Exam { questions: List<Question>, students: List<Student>, absent: List<Absentee> = [] }
  where questions.size >= 1
    and students.size >= 1
    and students.all(student => student.answers.size == questions.size)

// Returns what each student put for one question.
pub fn Exam.answers_to(self, question: Size) -> List<Answer> {
  require question < @questions.size
  claim result.size == @students.size
  claim every at, student in @students { result[at] == student.answers[question] }

  @students.map(student => student.answers[question])
}
