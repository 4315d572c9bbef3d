// Scores are never adjusted. They're worked out afresh from the sheets and the rubric in force.
import ./exam { Exam, is_cut_from }
import ./marking { Answer, Outcome, Ruling, Scheme, Tally, is_accepted, marks, tally }

// All that's needed to mark a sheet, with one ruling for each question.
pub data Rubric { rulings: List<Ruling>, scheme: Scheme }

pub fn Rubric.marks_for(self, answers: [Answer], question: Int) -> Int {
  require 0 <= question < answers.size == @rulings.size

  marks(answers[question], @rulings[question], @scheme)
}

pub fn Rubric.total(self, answers: [Answer]) -> Int {
  require answers.size == @rulings.size
  claim result == range_list(0, answers.size).sum(question => @marks_for(answers, question))

  var sum = 0
  for question in 0..answers.size { sum += @marks_for(answers, question) }
  sum
}

pub fn Rubric.total_on(self, answers: [Answer], questions: [Int]) -> Int {
  require answers.size == @rulings.size and questions.all(at => 0 <= at < answers.size)

  // No question costs more than the penalty, or earns more than the reward. So the scores that
  // are worked out from this one can't overflow.
  claim -@scheme.penalty * questions.size <= result <= @scheme.reward * questions.size

  questions.sum(question => @marks_for(answers, question))
}

// Those who sat one subject, and each one's marks in it.
pub data Sitting { sitters: List<Int>, totals: List<Int> }

fn sitting_of(exam: Exam, rubric: Rubric, subject: Size) -> Sitting {
  require rubric.rulings.size == exam.questions.size

  (sitters, columns) = (exam.sitters(subject), exam.columns(subject))
  totals = sitters.map(student => rubric.total_on(exam.students[student].answers, columns))
  Sitting { sitters, totals }
}

// An exam with every sheet marked, as a whole and subject by subject.
pub type Marked {
  pub readonly exam: Exam,
  pub readonly rubric: Rubric,
  pub readonly totals: List<Int>,
  pub readonly sittings: List<Sitting>,
}
  claim @rubric.rulings.size == @exam.questions.size and @totals.size == @exam.students.size
  claim every at, student in @exam.students { @totals[at] == @rubric.total(student.answers) }
  claim @sittings.size == max(@exam.subjects.size, 1)
  claim every subject, sitting in @sittings { sitting == sitting_of(@exam, @rubric, subject) }

pub fn Marked.new(exam: Exam, rubric: Rubric) -> Marked {
  require rubric.rulings.size == exam.questions.size

  totals = exam.students.map(student => rubric.total(student.answers))
  sittings =
    List.filled_by(max(exam.subjects.size, 1), subject => sitting_of(exam, rubric, subject))
  Marked { exam, rubric, totals, sittings }
}

// Says that one marked exam is a subject of another, under the same rulings.
pub spec fn is_part_of(own: Marked, whole: Marked, subject: Size) -> Bool {
  is_cut_from(own.exam, whole.exam, subject)
    and own.rubric.scheme == whole.rubric.scheme
    and every at, column in whole.exam.columns(subject) {
      own.rubric.rulings[at] == whole.rubric.rulings[column]
    }
}

// Returns one subject as a paper of its own, marked in the same way.
pub fn Marked.only(self, subject: Size) -> Marked {
  require subject < @exam.subjects.size and not @exam.sitters(subject).is_empty()
  claim is_part_of(result, self, subject)

  rulings = @exam.columns(subject).map(question => @rubric.rulings[question])
  Marked(@exam.only(subject), Rubric { rulings, scheme: @rubric.scheme })
}

// Returns the students that a question is judged by, who are those that sat its subject.
pub fn Marked.sitters_for(self, question: Size) -> [Int] {
  require question < @exam.questions.size

  @sittings[@exam.subject_of(question)].sitters
}

// Returns what each of them put for it.
pub fn Marked.answers_to(self, question: Size) -> List<Answer> {
  require question < @exam.questions.size

  spec sitters = @exam.sitters(@exam.subject_of(question))
  claim result.size == sitters.size
  claim every at, student in sitters { result[at] == @exam.students[student].answers[question] }

  @sitters_for(question).map(student => @exam.students[student].answers[question])
}

// Says that these are a student's counts, over the questions that haven't been dropped.
pub spec fn Rubric.gives_counts(
  self,
  answers: [Answer],
  right: Int,
  wrong: Int,
  blank: Int,
) -> Bool {
  require answers.size == @rulings.size

  counted = range_list(0, answers.size).filter(at => not @rulings[at].is_dropped)
  blank == counted.count(at => answers[at] == :blank)
    and right == counted.count(at => is_accepted(answers[at], @rulings[at]))
    and right + wrong + blank == counted.size
}

// Counts a student's answers to the questions that haven't been dropped.
pub fn Marked.tally_of(self, student: Size) -> Tally {
  require student < @exam.students.size

  spec answers = @exam.students[student].answers
  claim @rubric.gives_counts(answers, result.right, result.wrong, result.blank)

  // The counts account for the score, to which a blank adds nothing.
  claim @totals[student]
    == result.right * @rubric.scheme.reward - result.wrong * @rubric.scheme.penalty

  var outcomes = List<Outcome>()
  for question, answer in @exam.students[student].answers {
    invariant outcomes
      == range_list(0, question)
        .filter(at => not @rubric.rulings[at].is_dropped)
        .map(at => @rubric.rulings[at].outcome(answers[at]))
    invariant range_list(0, question).sum(at => @rubric.marks_for(answers, at))
      == outcomes.count(outcome => outcome is :right) * @rubric.scheme.reward
        - outcomes.count(outcome => outcome is :wrong) * @rubric.scheme.penalty

    ruling = @rubric.rulings[question]
    if not ruling.is_dropped { outcomes.push(ruling.outcome(answer)) }
  }

  tally(outcomes)
}

// Returns the scores that a question is judged against: the marks on its subject's other questions,
// for each student who sat that subject.
pub fn Marked.rest_scores(self, left_out: Size) -> List<Int> {
  require left_out < @exam.questions.size
  claim never panics

  spec subject = @exam.subject_of(left_out)
  claim result.size == @exam.sitters(subject).size
  claim every at, student in @exam.sitters(subject) {
    result[at]
      == @rubric.total_on(@exam.students[student].answers, @exam.columns(subject))
        - @rubric.marks_for(@exam.students[student].answers, left_out)
  }

  sitting = @sittings[@exam.subject_of(left_out)]
  var scores = sitting.totals
  for at, student in sitting.sitters {
    scores[at] -= @rubric.marks_for(@exam.students[student].answers, left_out)
  }

  scores
}

// Returns the scores for judging a listed question by the answers to the open one. They're in the
// listed one's subject, and leave out both.
pub fn Marked.scores_without(self, opened: Size, listed: Size) -> List<Int> {
  require opened < @exam.questions.size and listed < @exam.questions.size and opened != listed
  claim never panics
  claim result.size == @sitters_for(listed).size
  claim if @exam.subject_of(opened) == @exam.subject_of(listed) {
    every at, student in @sitters_for(listed) {
      result[at]
        == @rest_scores(opened)[at] - @rubric.marks_for(@exam.students[student].answers, listed)
    }
  } else {
    result == @rest_scores(listed)
  }

  if @exam.subject_of(opened) != @exam.subject_of(listed) { return @rest_scores(listed) }

  var scores = @rest_scores(opened)
  for at, student in @sitters_for(listed) {
    scores[at] -= @rubric.marks_for(@exam.students[student].answers, listed)
  }

  scores
}

// A question can't vouch for itself. Whatever a student put for it, and however it's keyed, the
// score that it's judged against stays the same.
pub proof fn question_is_left_out(
  one: Marked,
  other: Marked,
  left_out: Size,
  here: Size,
  there: Size,
) {
  require left_out < one.exam.questions.size and one.exam.questions == other.exam.questions
  require one.rubric.scheme == other.rubric.scheme

  // These are the student's places among those who sat the subject.
  require here < one.sitters_for(left_out).size and there < other.sitters_for(left_out).size

  spec first = one.exam.students[one.sitters_for(left_out)[here]].answers
  spec second = other.exam.students[other.sitters_for(left_out)[there]].answers

  require every question in 0..one.exam.questions.size {
    question == left_out
      or (one.rubric.rulings[question] == other.rubric.rulings[question]
        and first[question] == second[question])
  }

  claim one.rest_scores(left_out)[here] == other.rest_scores(left_out)[there]

  spec columns = one.exam.columns(one.exam.subject_of(left_out))
  prove columns == other.exam.columns(one.exam.subject_of(left_out))
  prove columns.all_distinct(column => column) and columns.has(left_out)
  other_marks_agree(one.rubric, first, other.rubric, second, columns, left_out)
}

proof fn other_marks_agree(
  one: Rubric,
  first: [Answer],
  other: Rubric,
  second: [Answer],
  columns: [Int],
  left_out: Int,
) {
  require first.size == second.size == one.rulings.size == other.rulings.size
  require columns.all_distinct(column => column) and columns.has(left_out)
  require every column in columns {
    0 <= column < first.size
      and (column == left_out or one.marks_for(first, column) == other.marks_for(second, column))
  }

  claim one.total_on(first, columns) - one.marks_for(first, left_out)
    == other.total_on(second, columns) - other.marks_for(second, left_out)

  if columns.find(left_out) is some(at) {
    sum_differs_at(
      columns,
      at,
      column => one.marks_for(first, column),
      column => other.marks_for(second, column),
    )
  }
}

// Says that these are one exam, marked alike apart from one question.
pub spec fn differ_only_at(one: Marked, other: Marked, question: Size) -> Bool {
  one.exam == other.exam
    and one.rubric.scheme == other.rubric.scheme
    and every at, ruling in one.rubric.rulings {
      at == question or ruling == other.rubric.rulings[at]
    }
}

pub proof fn rest_scores_agree(one: Marked, other: Marked, question: Size) {
  require question < one.exam.questions.size and differ_only_at(one, other, question)
  claim one.rest_scores(question) == other.rest_scores(question)

  prove every student in 0..one.sitters_for(question).size {
    one.rest_scores(question)[student] == other.rest_scores(question)[student]
  } by {
    question_is_left_out(one, other, question, student, student)
  }
}

// Only its own subject's rulings go into the scores that a question is judged against.
pub proof fn rest_scores_agree_within(one: Marked, other: Marked, question: Size) {
  require question < one.exam.questions.size
  require one.exam == other.exam and one.rubric.scheme == other.rubric.scheme

  spec subject = one.exam.subject_of(question)

  require every at in one.exam.columns(subject) {
    one.rubric.rulings[at] == other.rubric.rulings[at]
  }

  claim one.sittings[subject] == other.sittings[subject]
  claim one.rest_scores(question) == other.rest_scores(question)

  prove every student in one.exam.students {
    one.rubric.total_on(student.answers, one.exam.columns(subject))
      == other.rubric.total_on(student.answers, one.exam.columns(subject))
  } by {
    prove one.exam.columns(subject).map(at => one.rubric.marks_for(student.answers, at))
      == one.exam.columns(subject).map(at => other.rubric.marks_for(student.answers, at))
  }

  prove one.rubric.rulings[question] == other.rubric.rulings[question]
  prove every at in 0..one.sitters_for(question).size {
    one.rest_scores(question)[at] == other.rest_scores(question)[at]
  }
}

pub proof fn scores_without_agree(one: Marked, other: Marked, opened: Size, listed: Size) {
  require opened < one.exam.questions.size and listed < one.exam.questions.size and opened != listed
  require differ_only_at(one, other, opened)
  claim one.scores_without(opened, listed) == other.scores_without(opened, listed)

  if one.exam.subject_of(opened) == one.exam.subject_of(listed) {
    rest_scores_agree(one, other, opened)
  } else {
    rest_scores_agree_within(one, other, listed)
  }
}
