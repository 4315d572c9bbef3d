// The paper and the answer sheets. Nothing here changes once the exam has been sat.
import ./marking { Answer, Choice }

// `number` is what the paper calls it, and is only for showing.
pub data Question {
  number: Int,
  subject: Size = 0,
  wording: Text,
  options: [Text; 4],
  printed_key: Choice,
}

// `place` is the sheet's position in the file, where the absent are among the others.
pub data Student { place: Size, name: Text, class_name: Text, answers: List<Answer> }

pub data Absentee { place: Size, name: Text, class_name: Text }

pub fn Student.as_absent(self) -> Absentee {
  Absentee { place: @place, name: @name, class_name: @class_name }
}

fn Student.answered_any(self, questions: [Int]) -> Bool {
  require questions.all(question => 0 <= question < @answers.size)

  questions.any(question => @answers[question] != :blank)
}

// Questions, students and subjects are known by their positions in these lists. The absent are kept
// apart, with no answers, so that no figure can count them. A paper that names no subjects is all
// one subject.
pub data Exam {
  questions: List<Question>,
  students: List<Student>,
  absent: List<Absentee> = [],
  subjects: List<Text> = [],
}
  where questions.size >= 1
    and students.size >= 1
    and students.all(student => student.answers.size == questions.size)
    and questions.all(question => question.subject < max(subjects.size, 1))

pub fn Exam.subject_of(self, question: Int) -> Size {
  require 0 <= question < @questions.size

  @questions[question].subject
}

pub fn Exam.subject_name(self, question: Size) -> Text? {
  require question < @questions.size

  @subjects.get(@subject_of(question))
}

// Returns the positions of a subject's questions.
pub fn Exam.columns(self, subject: Size) -> List<Int> {
  // This reads the field itself, so it also checks `subject_of`, which other claims go by.
  claim result == range_list(0, @questions.size).filter(at => @questions[at].subject == subject)

  List.filled_by(@questions.size, at => at).filter(at => @subject_of(at) == subject)
}

// One answer in a subject makes a student one of its sitters. Corrections have no say in that.
pub spec fn Exam.has_sat(self, student: Student, subject: Size) -> Bool {
  require student.answers.size == @questions.size

  @subjects.is_empty() or any at, question in @questions {
    question.subject == subject and student.answers[at] != :blank
  }
}

// Returns the positions of the students who sat a subject.
pub fn Exam.sitters(self, subject: Size) -> List<Int> {
  claim result == range_list(0, @students.size).filter(at => @has_sat(@students[at], subject))

  everyone = List.filled_by(@students.size, at => at)
  if @subjects.is_empty() { return everyone }
  columns = @columns(subject)
  prove every student in @students { student.answered_any(columns) == @has_sat(student, subject) }
  prove everyone == range_list(0, @students.size)
  everyone.filter(at => @students[at].answered_any(columns))
}

// Says that an exam names no subjects, and has just the columns of one of another's, and the
// students who sat that.
pub spec fn is_cut_from(own: Exam, whole: Exam, subject: Size) -> Bool {
  (columns, sitters) = (whole.columns(subject), whole.sitters(subject))
  own.subjects.is_empty()
    and own.questions.size == columns.size
    and own.students.size == sitters.size
    and (every at, column in columns {
      own.questions[at].printed_key == whole.questions[column].printed_key
    })
    and every at, sitter in sitters {
      own.students[at].name == whole.students[sitter].name and every place, column in columns {
        own.students[at].answers[place] == whole.students[sitter].answers[column]
      }
    }
}

// Returns the exam that a file of just one subject's columns would give.
pub fn Exam.only(self, subject: Size) -> Exam {
  require subject < @subjects.size and not @sitters(subject).is_empty()
  claim is_cut_from(result, self, subject)

  // Nobody is lost, and the absent are in the file's order.
  claim result.students.size + result.absent.size == @students.size + @absent.size
  claim every at in 1..result.absent.size { result.absent[at - 1].place <= result.absent[at].place }

  columns = @columns(subject)
  away = @students.filter(student => not student.answered_any(columns)).map(Student.as_absent)
  prove @sitters(subject).size == @students.count(student => student.answered_any(columns))
  Exam {
    questions: columns.map(at => Question { ..@questions[at], subject: 0 }),
    students: @sitters(subject).map(at => Student {
      ..@students[at],
      answers: columns.map(question => @students[at].answers[question]),
    }),
    absent: (@absent + away).sorted_by(absentee => absentee.place),
  }
}

// Says that two exams have one printed key, and the same answers from each student who sat.
pub spec fn have_same_answers(one: Exam, other: Exam) -> Bool {
  one.questions.size == other.questions.size
    and one.students.size == other.students.size
    and (every at, question in one.questions {
      question.printed_key == other.questions[at].printed_key
    })
    and every at, student in one.students { student.answers == other.students[at].answers }
}
