// Scores are never adjusted. They're worked out afresh from the sheets and the rubric in force.
import ./exam { Exam }
import ./marking { Answer, Outcome, Ruling, Scheme, Tally, is_accepted, marks, tally }

// All that's needed to mark a sheet, with one ruling for each question.
pub data Rubric { rulings: List<Ruling>, scheme: Scheme }

pub fn Rubric.marks_for(self, answers: [Answer], question: Int) -> Int {
  require 0 <= question < answers.size == @rulings.size

  marks(answers[question], @rulings[question], @scheme)
}

pub fn Rubric.total(self, answers: [Answer]) -> Int {
  require answers.size == @rulings.size
  claim result == range_list(0, answers.size).sum(question => @marks_for(answers, question))

  var sum = 0
  for question in 0..answers.size { sum += @marks_for(answers, question) }
  sum
}

// An exam with every sheet marked.
pub type Marked {
  pub readonly exam: Exam,
  pub readonly rubric: Rubric,
  pub readonly totals: List<Int>,
}
  claim @rubric.rulings.size == @exam.questions.size and @totals.size == @exam.students.size
  claim every at, student in @exam.students { @totals[at] == @rubric.total(student.answers) }

pub fn Marked.new(exam: Exam, rubric: Rubric) -> Marked {
  require rubric.rulings.size == exam.questions.size

  Marked { exam, rubric, totals: exam.students.map(student => rubric.total(student.answers)) }
}

// Says that these are a student's counts, over the questions that haven't been dropped.
pub spec fn Rubric.gives_counts(
  self,
  answers: [Answer],
  right: Int,
  wrong: Int,
  blank: Int,
) -> Bool {
  require answers.size == @rulings.size

  counted = range_list(0, answers.size).filter(at => not @rulings[at].is_dropped)
  blank == counted.count(at => answers[at] == :blank)
    and right == counted.count(at => is_accepted(answers[at], @rulings[at]))
    and right + wrong + blank == counted.size
}

// Counts a student's answers to the questions that haven't been dropped.
pub fn Marked.tally_of(self, student: Size) -> Tally {
  require student < @exam.students.size

  spec answers = @exam.students[student].answers
  claim @rubric.gives_counts(answers, result.right, result.wrong, result.blank)

  // The counts account for the score, to which a blank adds nothing.
  claim @totals[student]
    == result.right * @rubric.scheme.reward - result.wrong * @rubric.scheme.penalty

  var outcomes = List<Outcome>()
  for question, answer in @exam.students[student].answers {
    invariant outcomes
      == range_list(0, question)
        .filter(at => not @rubric.rulings[at].is_dropped)
        .map(at => @rubric.rulings[at].outcome(answers[at]))
    invariant range_list(0, question).sum(at => @rubric.marks_for(answers, at))
      == outcomes.count(outcome => outcome is :right) * @rubric.scheme.reward
        - outcomes.count(outcome => outcome is :wrong) * @rubric.scheme.penalty

    ruling = @rubric.rulings[question]
    if not ruling.is_dropped { outcomes.push(ruling.outcome(answer)) }
  }

  tally(outcomes)
}

// Returns the scores that a question is judged against: each student's marks on all the others.
pub fn Marked.rest_scores(self, left_out: Size) -> List<Int> {
  require left_out < @exam.questions.size
  claim result.size == @exam.students.size
  claim every at, student in @exam.students {
    result[at] == @rubric.total(student.answers) - @rubric.marks_for(student.answers, left_out)
  }

  List.filled_by(
    @totals.size,
    at => @totals[at] - @rubric.marks_for(@exam.students[at].answers, left_out),
  )
}

// Returns the scores for judging one question by the answers to another, which leave out both.
pub fn Marked.scores_without(self, one: Size, other: Size) -> List<Int> {
  require one < @exam.questions.size and other < @exam.questions.size and one != other
  claim result.size == @exam.students.size
  claim every at, student in @exam.students {
    result[at] == @rest_scores(one)[at] - @rubric.marks_for(student.answers, other)
  }

  var scores = @rest_scores(one)
  for at, student in @exam.students { scores[at] -= @rubric.marks_for(student.answers, other) }
  scores
}

// A question can't vouch for itself. Whatever a student put for it, and however it's keyed, the
// score that it's judged against stays the same.
pub proof fn question_is_left_out(one: Marked, other: Marked, left_out: Size, student: Size) {
  require left_out < one.exam.questions.size == other.exam.questions.size
  require student < one.exam.students.size == other.exam.students.size
  require one.rubric.scheme == other.rubric.scheme
  require every question in 0..one.exam.questions.size {
    question == left_out
      or (one.rubric.rulings[question] == other.rubric.rulings[question]
        and one.exam.students[student].answers[question]
          == other.exam.students[student].answers[question])
  }

  claim one.rest_scores(left_out)[student] == other.rest_scores(left_out)[student]
}

// Says that these are one exam, marked alike apart from one question.
pub spec fn differ_only_at(one: Marked, other: Marked, question: Size) -> Bool {
  one.exam == other.exam
    and one.rubric.scheme == other.rubric.scheme
    and every at, ruling in one.rubric.rulings {
      at == question or ruling == other.rubric.rulings[at]
    }
}

pub proof fn rest_scores_agree(one: Marked, other: Marked, question: Size) {
  require question < one.exam.questions.size and differ_only_at(one, other, question)
  claim one.rest_scores(question) == other.rest_scores(question)

  prove every student in 0..one.totals.size {
    one.rest_scores(question)[student] == other.rest_scores(question)[student]
  } by {
    question_is_left_out(one, other, question, student)
  }
}
