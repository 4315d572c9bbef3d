// What the teachers have decided since the exam: a marking scheme, and corrections to the key.
// Corrections are a log that's laid over the printed key, so undoing one only takes it off the log.
import ./exam { Exam }
import ./marking { Answer, Choice, Ruling, Scheme }
import ./scoring { Marked, Rubric }

pub data Correction { question: Size, ruling: Ruling }

pub data Decisions { scheme: Scheme = :four_minus_one, corrections: List<Correction> = [] }

// Returns the place in the log of the correction that's in force for a question.
pub fn Decisions.latest_for(self, question: Size) -> Size? {
  @corrections.find_last_where(correction => correction.question == question)
}

pub fn Decisions.ruling_for(self, exam: Exam, question: Size) -> Ruling {
  require question < exam.questions.size

  at = @latest_for(question) else return Ruling { accepted: [exam.questions[question].printed_key] }
  @corrections[at].ruling
}

// Says whether the correction at this place in the log was made to a dropped question.
pub fn Decisions.follows_drop(self, at: Size) -> Bool {
  require at < @corrections.size

  question = @corrections[at].question
  @corrections[..at].find_last_where(earlier => earlier.question == question) is some(replaced)
    and @corrections[replaced].ruling.is_dropped
}

pub fn Decisions.mark(self, exam: Exam) -> Marked {
  claim result.exam == exam and result.rubric.scheme == @scheme

  // A question that was never corrected is marked by its printed key.
  claim every at, question in exam.questions {
    @corrections.any(correction => correction.question == at)
      or result.rubric.rulings[at] == Ruling { accepted: [question.printed_key] }
  }

  // Any other is marked by its latest correction.
  claim every at, correction in @corrections {
    correction.question >= exam.questions.size
      or @corrections[at + 1..].any(later => later.question == correction.question)
      or result.rubric.rulings[correction.question] == correction.ruling
  }

  rulings = List.filled_by(exam.questions.size, question => @ruling_for(exam, question))
  Marked(exam, Rubric { rulings, scheme: @scheme })
}

pub fn Decisions.corrected(self, correction: Correction) -> Decisions {
  claim result.corrections == @corrections + [correction] and result.scheme == @scheme

  Decisions { ..self, corrections: copy @corrections + [correction] }
}

// Takes back a question's latest correction, if it has one.
pub fn Decisions.undone(self, question: Size) -> Decisions {
  at = @latest_for(question) else return self
  Decisions { ..self, corrections: @corrections[..at] + @corrections[at + 1..] }
}

// Takes back every correction. The marking scheme isn't one, so it stays.
pub fn Decisions.as_printed(self) -> Decisions {
  claim result.corrections.is_empty() and result.scheme == @scheme

  Decisions { scheme: @scheme }
}

// A correction takes effect on its own question, and on no other.
pub proof fn corrects_one_question(
  exam: Exam,
  before: Decisions,
  correction: Correction,
  question: Size,
) {
  require question < exam.questions.size

  spec ruling = before.corrected(correction).mark(exam).rubric.rulings[question]
  claim if question == correction.question { ruling == correction.ruling }
  claim if question != correction.question { ruling == before.mark(exam).rubric.rulings[question] }
}

pub proof fn undo_restores_every_score(exam: Exam, before: Decisions, correction: Correction) {
  spec after = before.corrected(correction).undone(correction.question)
  claim identical(after, before)
  claim after.mark(exam).totals == before.mark(exam).totals
  claim after.mark(exam).sittings == before.mark(exam).sittings
}

// If other questions have been corrected since, the scores are as if only those had been.
pub proof fn late_undo_leaves_no_trace(
  exam: Exam,
  made: Decisions,
  never_made: Decisions,
  earlier: [Correction],
  correction: Correction,
  later: [Correction],
) {
  require made.corrections == earlier + [correction] + later
  require never_made.corrections == earlier + later and never_made.scheme == made.scheme
  require every other in later { other.question != correction.question }
  claim made.undone(correction.question).mark(exam).totals == never_made.mark(exam).totals
  claim made.undone(correction.question).mark(exam).sittings == never_made.mark(exam).sittings
}

// However many corrections were made and undone, Undo all gives the scores that the printed key
// does. These are the rank list's old scores too.
pub proof fn undo_all_gives_printed_scores(exam: Exam, decided: Decisions, student: Size) {
  require student < exam.students.size

  spec answers = exam.students[student].answers
  claim decided.as_printed().mark(exam).totals[student] == range_list(0, answers.size)
    .sum(at => printed_marks(answers[at], exam.questions[at].printed_key, decided.scheme))
}

spec fn printed_marks(answer: Answer, printed_key: Choice, scheme: Scheme) -> Int {
  if answer == :blank {
    0
  } else if answer == :chose(printed_key) {
    scheme.reward
  } else {
    -scheme.penalty
  }
}

// Neither a correction nor an undo moves the rank list's old scores and ranks.
pub proof fn printed_scores_stay_put(decided: Decisions, correction: Correction, question: Size) {
  claim decided.corrected(correction).as_printed() == decided.as_printed()
  claim decided.undone(question).as_printed() == decided.as_printed()
}
