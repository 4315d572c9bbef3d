// Each subject stands on its own, and splitting a paper into subjects leaves its totals alone.
import ./analysis { analyze, curves }
import ./decisions { Decisions }
import ./exam { Exam, Student, have_same_answers, is_cut_from }
import ./marking { Answer }
import ./ranking { ranks }
import ./scoring { Marked, Rubric, is_part_of, rest_scores_agree_within }
import ./sheets/meaning {
  are_students_of, is_read_from, is_wholly_blank, spells_answers, starts_with_name,
}
import ./sheets/rows { Row, first_answer }
import ./verdict { verdict_on }

// A file of just one subject's columns is read as that subject's questions, and those who sat it.
pub proof fn cut_file_has_one_subject(
  whole: Exam,
  rows: [Row],
  own: Exam,
  cut: [Row],
  subject: Size,
) {
  require is_read_from(whole, rows) and subject < whole.subjects.size
  require is_read_from(own, cut) and own.subjects.is_empty() and cut.size == rows.size
  require every at, row in rows { is_cut_to(cut[at], row, whole.columns(subject)) }
  claim is_cut_from(own, whole, subject)

  cut_rows_hold_sitters(rows[2..], cut[2..], whole.students, own.students, whole.columns(subject))
  prove every student in whole.students {
    whole.has_sat(student, subject) == has_answer_among(student, whole.columns(subject))
  }

  filter_by_position(whole.students, whole.columns(subject))
  prove whole.sitters(subject) == range_list(0, whole.students.size)
    .filter(at => has_answer_among(whole.students[at], whole.columns(subject)))
}

// Says that a row is another's name and class, and then just its cells for these questions.
spec fn is_cut_to(cut: Row, row: Row, columns: [Int]) -> Bool {
  cut.cells.size == first_answer + columns.size
    and row.cells.size >= first_answer
    and cut.cells[0] == row.cells[0]
    and every at, column in columns {
      0 <= column < row.cells.size - first_answer
        and cut.cells[first_answer + at] == row.cells[first_answer + column]
    }
}

// Says that these are the same students, with just their answers to these questions.
spec fn are_cut_to(cut: [Student], students: [Student], columns: [Int]) -> Bool {
  cut.size == students.size and every at, student in students {
    cut[at].name == student.name
      and cut[at].answers.size == columns.size
      and every place, column in columns {
        0 <= column < student.answers.size and cut[at].answers[place] == student.answers[column]
      }
  }
}

spec fn has_answer_among(student: Student, columns: [Int]) -> Bool {
  any column in columns {
    0 <= column < student.answers.size and student.answers[column] != :blank
  }
}

proof fn cut_rows_hold_sitters(
  rows: [Row],
  cut: [Row],
  whole: [Student],
  own: [Student],
  columns: [Int],
) {
  require cut.size == rows.size and every at, row in rows { is_cut_to(cut[at], row, columns) }
  require are_students_of(rows.filter(row => not is_wholly_blank(row)), whole)
  require are_students_of(cut.filter(row => not is_wholly_blank(row)), own)
  claim are_cut_to(own, whole.filter(student => has_answer_among(student, columns)), columns)

  if rows.is_empty() { return }
  last = rows.size - 1
  (in_whole, in_own) = (Int(not is_wholly_blank(rows[last])), Int(not is_wholly_blank(cut[last])))
  cut_rows_hold_sitters(
    rows[..last],
    cut[..last],
    whole[..whole.size - in_whole],
    own[..own.size - in_own],
    columns,
  )
  if in_whole == 1 {
    student = whole[whole.size - 1]
    prove spells_answers(rows[last], student.answers) and starts_with_name(rows[last], student.name)
    prove has_answer_among(student, columns) == (in_own == 1)
    prove whole.filter(each => has_answer_among(each, columns))
      == whole[..whole.size - 1].filter(each => has_answer_among(each, columns))
        + [student][..in_own]
    if in_own == 1 {
      prove spells_answers(cut[last], own[own.size - 1].answers)
        and starts_with_name(cut[last], own[own.size - 1].name)
    }
  }
}

proof fn filter_by_position(students: [Student], columns: [Int]) {
  claim range_list(0, students.size)
      .filter(at => has_answer_among(students[at], columns))
      .map(at => students[at])
    == students.filter(student => has_answer_among(student, columns))

  if students.is_empty() { return }
  last = students.size - 1
  earlier = students[..last]
  filter_by_position(earlier, columns)
  filter_same(
    range_list(0, last),
    at => has_answer_among(students[at], columns),
    at => has_answer_among(earlier[at], columns),
  )
}

// A subject's figures are those of a file of just its columns, once that's been read as
// `cut_file_has_one_subject` says.
pub proof fn subject_stands_alone(whole: Marked, own: Marked, subject: Size, question: Size) {
  require subject < whole.sittings.size and is_part_of(own, whole, subject)
  require question < own.exam.questions.size

  spec scores = whole.sittings[subject].totals
  claim scores == own.totals and ranks(scores) == ranks(own.totals)
  claim are_judged_alike(whole, whole.exam.columns(subject)[question], own, question)

  spec columns = whole.exam.columns(subject)
  spec sitters = whole.exam.sitters(subject)
  prove every at, sitter in sitters { scores[at] == own.totals[at] } by {
    same_marks_same_total(
      whole.rubric,
      whole.exam.students[sitter].answers,
      columns,
      own.rubric,
      own.exam.students[at].answers,
    )
  }

  prove own.exam.subject_of(question) == 0 and whole.exam.subject_of(columns[question]) == subject
  prove own.exam.sitters(0) == range_list(0, sitters.size)
  prove own.exam.columns(0) == range_list(0, columns.size)
  prove every student in own.exam.students {
    own.rubric.total_on(student.answers, own.exam.columns(0)) == own.rubric.total(student.answers)
  }

  prove every at in 0..sitters.size {
    whole.rest_scores(columns[question])[at] == own.rest_scores(question)[at]
  }

  same_evidence_is_judged_alike(whole, columns[question], own, question)
}

// Says that two questions have the same counts, separation, pulls, curves and verdict.
spec fn are_judged_alike(one: Marked, here: Size, other: Marked, there: Size) -> Bool {
  require here < one.exam.questions.size and there < other.exam.questions.size

  curves(one, here) == curves(other, there)
    and if analyze(one, here) returns first {
      if analyze(other, there) returns second {
        first.tally == second.tally
          and identical((first.separation, first.answers), (second.separation, second.answers))
          and verdict_on(first) == verdict_on(second)
      }
    }
}

proof fn same_evidence_is_judged_alike(one: Marked, here: Size, other: Marked, there: Size) {
  require here < one.exam.questions.size and there < other.exam.questions.size
  require one.rubric.scheme == other.rubric.scheme
  require one.rubric.rulings[here] == other.rubric.rulings[there]
  require one.answers_to(here) == other.answers_to(there)
  require one.rest_scores(here) == other.rest_scores(there)
  claim are_judged_alike(one, here, other, there)
}

proof fn same_marks_same_total(
  whole: Rubric,
  answers: [Answer],
  columns: [Int],
  own: Rubric,
  cut: [Answer],
) {
  require answers.size == whole.rulings.size and cut.size == own.rulings.size == columns.size
  require whole.scheme == own.scheme and every at, column in columns {
    0 <= column < answers.size
      and cut[at] == answers[column]
      and own.rulings[at] == whole.rulings[column]
  }

  claim whole.total_on(answers, columns) == own.total(cut)

  prove columns.map(column => whole.marks_for(answers, column))
    == range_list(0, cut.size).map(at => own.marks_for(cut, at))
}

// However the other subjects' questions are corrected, this one's figures stay the same.
pub proof fn other_subjects_have_no_say(
  exam: Exam,
  one: Decisions,
  other: Decisions,
  question: Size,
) {
  require question < exam.questions.size and one.scheme == other.scheme

  spec subject = exam.subject_of(question)

  require every at in exam.columns(subject) {
    one.ruling_for(exam, at) == other.ruling_for(exam, at)
  }

  spec first = one.mark(exam)
  spec second = other.mark(exam)
  claim first.sittings[subject] == second.sittings[subject]
  claim are_judged_alike(first, question, second, question)

  prove every at in exam.columns(subject) { first.rubric.rulings[at] == second.rubric.rulings[at] }
  prove exam.columns(subject).has(question)
  rest_scores_agree_within(first, second, question)
  same_evidence_is_judged_alike(first, question, second, question)
}

// A subject that a student didn't sit adds nothing.
spec fn score_in(marked: Marked, subject: Int, student: Int) -> Int {
  require 0 <= subject < marked.sittings.size

  at = marked.sittings[subject].sitters.find(student) else return 0
  marked.sittings[subject].totals[at]
}

pub proof fn subject_scores_add_up(marked: Marked, student: Size) {
  require student < marked.totals.size
  claim marked.totals[student]
    == range_list(0, marked.sittings.size).sum(subject => score_in(marked, subject, student))

  first_subjects_add_up(marked, student, marked.sittings.size)
}

proof fn first_subjects_add_up(marked: Marked, student: Size, count: Size) {
  require student < marked.totals.size and count <= marked.sittings.size
  claim range_list(0, count).sum(subject => score_in(marked, subject, student))
    == marks_in(marked, student, 0, count)

  if count == 0 { return }
  first_subjects_add_up(marked, student, count - 1)
  score_is_its_marks(marked, student, count - 1)
  prove marks_in(marked, student, 0, count)
    == marks_in(marked, student, 0, count - 1) + marks_in(marked, student, count - 1, count)
}

// A student's marks on the questions of a range of subjects.
spec fn marks_in(marked: Marked, student: Int, from: Int, to: Int) -> Int {
  require 0 <= student < marked.totals.size

  range_list(0, marked.exam.questions.size)
    .sum(question => if from <= marked.exam.subject_of(question) < to {
      marked.rubric.marks_for(marked.exam.students[student].answers, question)
    } else {
      0
    })
}

proof fn score_is_its_marks(marked: Marked, student: Size, subject: Size) {
  require student < marked.totals.size and subject < marked.sittings.size
  claim score_in(marked, subject, student) == marks_in(marked, student, subject, subject + 1)

  spec answers = marked.exam.students[student].answers
  if marked.exam.has_sat(marked.exam.students[student], subject) {
    prove marked.sittings[subject].sitters.has(student)
    prove score_in(marked, subject, student)
      == marked.rubric.total_on(answers, marked.exam.columns(subject))
    filter_sum(
      range_list(0, answers.size),
      question => marked.exam.subject_of(question) == subject,
      question => marked.rubric.marks_for(answers, question),
    )
  } else {
    prove every question in 0..answers.size {
      marked.exam.subject_of(question) != subject or marked.rubric.marks_for(answers, question) == 0
    }
  }
}

// The reader claims that the same answers are read with a Subject row as without it.
pub proof fn subjects_change_no_total(one: Exam, other: Exam, decided: Decisions) {
  require have_same_answers(one, other)
  claim decided.mark(one).totals == decided.mark(other).totals
  claim ranks(decided.mark(one).totals) == ranks(decided.mark(other).totals)
}
