// The paper and the answer sheets. Nothing here changes once the exam has been sat.
import ./marking { Answer, Choice }

// `number` is what the paper calls it, and is only for showing.
pub data Question {
  number: Int,
  subject: Size = 0,
  wording: Text,
  options: [Text; 4],
  printed_key: Choice,
}

// `place` is the sheet's position in the file, where the absent are among the others.
pub data Student { place: Size, name: Text, class_name: Text, answers: List<Answer> }

pub data Absentee { place: Size, name: Text, class_name: Text }

pub fn Student.as_absent(self) -> Absentee {
  Absentee { place: @place, name: @name, class_name: @class_name }
}

fn Student.answered_any(self, questions: [Int]) -> Bool {
  require questions.all(question => 0 <= question < @answers.size)

  questions.any(question => @answers[question] != :blank)
}

// Questions, students and subjects are known by their positions in these lists. The absent are kept
// apart, with no answers, so that no figure can count them. A paper that names no subjects is all
// one subject.
pub data Exam {
  questions: List<Question>,
  students: List<Student>,
  absent: List<Absentee> = [],
  subjects: List<Text> = [],
}
  where questions.size >= 1
    and students.size >= 1
    and students.all(student => student.answers.size == questions.size)
    and questions.all(question => question.subject < max(subjects.size, 1))

pub fn Exam.subject_name(self, question: Size) -> Text? {
  require question < @questions.size

  @subjects.get(@questions[question].subject)
}

// Returns the positions of a subject's questions.
pub fn Exam.columns(self, subject: Size) -> List<Int> {
  List.filled_by(@questions.size, at => at).filter(at => @questions[at].subject == subject)
}

// Returns the positions of the students who sat a subject.
pub fn Exam.sitters(self, subject: Size) -> List<Int> {
  everyone = List.filled_by(@students.size, at => at)
  if @subjects.is_empty() { return everyone }
  columns = @columns(subject)
  everyone.filter(at => @students[at].answered_any(columns))
}

// Returns the exam that a file of just one subject's columns would give.
pub fn Exam.only(self, subject: Size) -> Exam {
  require subject < @subjects.size and not @sitters(subject).is_empty()

  columns = @columns(subject)
  away = @students.filter(student => not student.answered_any(columns)).map(Student.as_absent)
  Exam {
    questions: columns.map(at => Question { ..@questions[at], subject: 0 }),
    students: @sitters(subject).map(at => Student {
      ..@students[at],
      answers: columns.map(question => @students[at].answers[question]),
    }),
    absent: (@absent + away).sorted_by(absentee => absentee.place),
  }
}

// Says that two exams have one printed key, and the same answers from each student who sat.
pub spec fn have_same_answers(one: Exam, other: Exam) -> Bool {
  one.questions.size == other.questions.size
    and one.students.size == other.students.size
    and (every at, question in one.questions {
      question.printed_key == other.questions[at].printed_key
    })
    and every at, student in one.students { student.answers == other.students[at].answers }
}
