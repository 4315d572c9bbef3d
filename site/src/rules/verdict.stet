// Reads a question's figures as an examiner would. The thresholds are rules of thumb.
import ./analysis { Analysis, analyze }
import ./marking { Choice, Ruling, is_accepted, marks }
import ./scoring { Marked }

// A question that separates students this well is doing its job.
pub const sound_separation = 0.2

// Below this, it clearly rewards the weak.
const backward_separation = -0.2

// A wrong option rivals the key if this many chose it, and they lean this far toward the strong.
const rival_share = 0.1
const rival_pull = 0.1

const easy_share = 0.9
const skipped_share = 0.5

pub type Verdict =
  | wrong_key(Choice)
  | second_answer(Choice)
  | confusing
  | skipped
  | nobody_right
  | too_easy
  | unmeasured
  | sound
  | dropped

// Returns the wrong option that most attracts strong students, if there is one.
fn rival(analysis: Analysis, however_few: Bool = false) -> Choice? {
  var best: Choice? = none
  var best_pull = rival_pull
  for option in analysis.answers {
    :chose(choice) = option.answer else continue
    pull = option.pull else continue
    is_enough = if however_few {
      option.share.part > 0
    } else {
      option.share.fraction() >= rival_share
    }

    if analysis.ruling.accepted.has(choice) or not is_enough { continue }
    if pull > best_pull { (best, best_pull) = (choice, pull) }
  }

  best
}

// Returns the wrong option that nearly everyone chose, if there is one. It can't be found by its
// pull, since the weak choose it as well as the strong.
fn consensus(analysis: Analysis) -> Choice? {
  for option in analysis.answers {
    :chose(choice) = option.answer else continue
    if not analysis.ruling.accepted.has(choice) and option.share.fraction() >= easy_share {
      return choice
    }
  }

  none
}

// When the weak leave a question blank, every option leans toward the strong, even a wrong key. So
// its marks mustn't favor the weak either.
fn key_holds_up(analysis: Analysis) -> Bool {
  if analysis.separation is some(separation) and separation < 0.0 { return false }
  analysis.answers.any(
    option => analysis.ruling.outcome(option.answer) == :right
      and option.pull is some(pull)
      and pull > 0.0
  )
}

spec fn is_below(figure: F64?, limit: F64) -> Bool { figure is some(value) and value < limit }

pub fn verdict_on(analysis: Analysis) -> Verdict {
  claim (result == :dropped) == analysis.ruling.is_dropped

  // A question that counts, and that nobody got right, is flagged whatever its other figures are.
  claim if not analysis.ruling.is_dropped and analysis.tally.right == 0 { result.is_misfire() }

  // So is one that clearly rewards the weak.
  claim if not analysis.ruling.is_dropped and is_below(analysis.separation, -0.2) {
    result.is_misfire()
  }

  // A key that rewards the weak at all is never taken for one of two right answers.
  claim if is_below(analysis.separation, 0.0) { result is not :second_answer(_) }

  // The page never urges a teacher to accept an option that's accepted already, or that nobody
  // chose.
  claim if result is :wrong_key(choice) | :second_answer(choice) {
    not analysis.ruling.accepted.has(choice)
      and analysis.answers.any(option => option.answer == :chose(choice) and option.share.part > 0)
  }

  if analysis.ruling.is_dropped { return :dropped }
  is_mostly_blank = analysis.share_of(analysis.tally.blank).fraction() > skipped_share

  // With nobody right, a separation only tells the blanks from the wrong, so it has no say.
  if analysis.tally.right == 0 {
    if rival(analysis) is some(choice) { return :wrong_key(choice) }
    if consensus(analysis) is some(choice) { return :wrong_key(choice) }
    return if is_mostly_blank { :skipped } else { :nobody_right }
  }

  // A wrong key can fool all but the very best, and then few choose the true answer.
  is_backward = analysis.separation is some(separation) and separation < backward_separation
  if rival(analysis, however_few: is_backward) is some(choice) {
    return if key_holds_up(analysis) { :second_answer(choice) } else { :wrong_key(choice) }
  }

  if analysis.separation is some(separation) and separation >= sound_separation { return :sound }
  if consensus(analysis) is some(choice) { return :wrong_key(choice) }
  if analysis.share_right().fraction() >= easy_share and not is_backward { return :too_easy }
  if is_mostly_blank { return :skipped }
  if analysis.separation is none { :unmeasured } else { :confusing }
}

// Returns the correction that's worth trying, given the ruling in force.
pub fn Verdict.remedy(self, ruling: Ruling) -> Ruling? {
  match self {
    :wrong_key(choice) => Ruling { accepted: [choice] }
    :second_answer(choice) => ruling.toggling(choice)
    :confusing | :skipped | :nobody_right => Ruling { ..ruling, is_dropped: true }
    else => none
  }
}

pub fn Verdict.is_misfire(self) -> Bool {
  self is :wrong_key(_) | :second_answer(_) | :confusing | :skipped | :nobody_right
}

// Returns the questions that misfire, starting with the one that separates students worst.
pub fn suspects(analyses: [Analysis]) -> List<Analysis> {
  claim every suspect in result { verdict_on(suspect).is_misfire() }
  claim every analysis in analyses {
    if verdict_on(analysis).is_misfire() {
      result.any(suspect => suspect.question == analysis.question)
    }
  }

  analyses
    .filter(analysis => verdict_on(analysis).is_misfire())
    .sorted_by(analysis => analysis.separation else 0.0)
}

// The same goes from the sheets, under any marking. The teacher is offered a correction too.
pub proof fn nobody_right_is_flagged(marked: Marked, question: Size) {
  require question < marked.exam.questions.size

  spec ruling = marked.rubric.rulings[question]

  require not ruling.is_dropped
  require every student in marked.exam.students {
    not is_accepted(student.answers[question], ruling)
  }

  claim if verdict_on(analyze(marked, question)) returns found {
    found.is_misfire() and found.remedy(ruling) is not none
  }
}

// And so it does for a question whose separation is below −0.2.
pub proof fn rewarding_the_weak_is_flagged(marked: Marked, question: Size) {
  require question < marked.exam.questions.size

  spec ruling = marked.rubric.rulings[question]

  require not ruling.is_dropped

  claim if analyze(marked, question) returns analysis {
    if is_below(analysis.separation, -0.2) and verdict_on(analysis) returns found {
      found.is_misfire() and found.remedy(ruling) is not none
    }
  }
}

// Whatever is offered for a question whose separation is below 0, the key in force earns no marks
// after it.
pub proof fn remedy_keeps_no_backward_key(marked: Marked, question: Size, choice: Choice) {
  require question < marked.exam.questions.size

  spec ruling = marked.rubric.rulings[question]

  require ruling.accepted.has(choice)

  claim if analyze(marked, question) returns analysis {
    if is_below(analysis.separation, 0.0) and verdict_on(analysis).remedy(ruling) is some(offered) {
      marks(:chose(choice), offered, marked.rubric.scheme) <= 0
    }
  }
}
