// What the teachers have decided since the exam: a marking scheme, and corrections to the key.
// Corrections are a log that's laid over the printed key, so undoing one only takes it off the log.
import ./exam { Exam }
import ./marking { Ruling, Scheme }
import ./scoring { Marked, Rubric }

pub data Correction { question: Size, ruling: Ruling }

pub data Decisions { scheme: Scheme = :four_minus_one, corrections: List<Correction> = [] }

// Returns the place in the log of the correction that's in force for a question.
pub fn Decisions.latest_for(self, question: Size) -> Size? {
  @corrections.find_last_where(correction => correction.question == question)
}

pub fn Decisions.ruling_for(self, exam: Exam, question: Size) -> Ruling {
  require question < exam.questions.size

  at = @latest_for(question) else return Ruling { accepted: [exam.questions[question].printed_key] }
  @corrections[at].ruling
}

pub fn Decisions.mark(self, exam: Exam) -> Marked {
  claim result.exam == exam and result.rubric.scheme == @scheme

  // A question that was never corrected is marked by its printed key.
  claim every at, question in exam.questions {
    @corrections.any(correction => correction.question == at)
      or result.rubric.rulings[at] == Ruling { accepted: [question.printed_key] }
  }

  rulings = List.filled_by(exam.questions.size, question => @ruling_for(exam, question))
  Marked(exam, Rubric { rulings, scheme: @scheme })
}

pub fn Decisions.corrected(self, correction: Correction) -> Decisions {
  Decisions { ..self, corrections: @corrections + [correction] }
}

// Takes back a question's latest correction, if it has one.
pub fn Decisions.undone(self, question: Size) -> Decisions {
  at = @latest_for(question) else return self
  Decisions { ..self, corrections: @corrections[..at] + @corrections[at + 1..] }
}

pub fn Decisions.as_printed(self) -> Decisions { Decisions { scheme: @scheme } }

// A correction takes effect on its own question, and on no other.
pub proof fn corrects_one_question(
  exam: Exam,
  before: Decisions,
  correction: Correction,
  question: Size,
) {
  require question < exam.questions.size

  spec ruling = before.corrected(correction).mark(exam).rubric.rulings[question]
  claim if question == correction.question { ruling == correction.ruling }
  claim if question != correction.question { ruling == before.mark(exam).rubric.rulings[question] }
}

pub proof fn undo_restores_every_score(exam: Exam, before: Decisions, correction: Correction) {
  spec after = before.corrected(correction).undone(correction.question)
  claim identical(after, before)
  claim after.mark(exam).totals == before.mark(exam).totals
}

// If other questions have been corrected since, the scores are as if only those had been.
pub proof fn late_undo_leaves_no_trace(
  exam: Exam,
  made: Decisions,
  never_made: Decisions,
  earlier: [Correction],
  correction: Correction,
  later: [Correction],
) {
  require made.corrections == earlier + [correction] + later
  require never_made.corrections == earlier + later and never_made.scheme == made.scheme
  require every other in later { other.question != correction.question }
  claim made.undone(correction.question).mark(exam).totals == never_made.mark(exam).totals
}
