// The exam that's open, what's been decided about it, and all that follows from those two.
import ./rules/analysis { analyze }
import ./rules/decisions { Decisions }
import ./rules/marking { Scheme }
import ./sample/sitting { made_up_exam }

pub live exam = made_up_exam()
pub var decided = Decisions {}

pub live marked = @decided.mark(@exam)
pub live analyses = List.filled_by(@exam.questions.size, question => analyze(@marked, question))

pub fn set_scheme(scheme: Scheme) { @decided.scheme = scheme }
