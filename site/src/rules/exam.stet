// The paper and the answer sheets. Nothing here changes once the exam has been sat.
import ./marking { Answer, Choice }

// `number` is what the paper calls it, and is only for showing.
pub data Question {
  number: Int,
  subject: Size = 0,
  topic: Text,
  wording: Text,
  options: [Text; 4],
  printed_key: Choice,
}

pub data Student { name: Text, class_name: Text, answers: List<Answer> }

pub data Absentee { name: Text, class_name: Text }

// Questions, students and subjects are known by their positions in these lists. The absent are kept
// apart, with no answers, so that no figure can count them. A paper that names no subjects is all
// one subject.
pub data Exam {
  questions: List<Question>,
  students: List<Student>,
  absent: List<Absentee> = [],
  subjects: List<Text> = [],
}
  where questions.size >= 1
    and students.size >= 1
    and students.all(student => student.answers.size == questions.size)
    and questions.all(question => question.subject < max(subjects.size, 1))

pub fn Exam.subject_name(self, question: Size) -> Text? {
  require question < @questions.size

  @subjects.get(@questions[question].subject)
}

// Returns the positions of a subject's questions.
pub fn Exam.columns(self, subject: Size) -> List<Int> {
  List.filled_by(@questions.size, at => at).filter(at => @questions[at].subject == subject)
}

// Returns the positions of the students who sat a subject.
pub fn Exam.sitters(self, subject: Size) -> List<Int> {
  everyone = List.filled_by(@students.size, at => at)
  if @subjects.is_empty() { return everyone }
  columns = @columns(subject)
  everyone.filter(at => columns.any(question => @students[at].answers[question] != :blank))
}

// Says that two exams have one printed key, and the same answers from each student who sat.
pub spec fn have_same_answers(one: Exam, other: Exam) -> Bool {
  one.questions.size == other.questions.size
    and one.students.size == other.students.size
    and (every at, question in one.questions {
      question.printed_key == other.questions[at].printed_key
    })
    and every at, student in one.students { student.answers == other.students[at].answers }
}
