// Reads a question's figures as an examiner would. The thresholds are rules of thumb.
import ./analysis { Analysis, analyze }
import ./marking { Choice, Ruling, is_accepted, marks }
import ./scoring { Marked }

// A question that separates students this well is doing its job.
pub const sound_separation = 0.2

// Below this, it clearly rewards the weak.
const backward_separation = -0.2

// A wrong option rivals the key if this many chose it, and they lean this far toward the strong.
const rival_share = 0.1
const rival_pull = 0.1

// A wrong option that this many chose casts doubt on the key, whoever they are.
const consensus_share = 0.9

// A question is very easy if this many got it right.
const easy_share = 0.9

// It's mostly blank if more than this many left it so.
const skipped_share = 0.5

pub type Verdict =
  | wrong_key(Choice)
  | second_answer(Choice)
  | confusing
  | skipped
  | nobody_right
  | too_easy
  | unmeasured
  | sound
  | dropped

pub fn verdict_on(analysis: Analysis) -> Verdict {
  claim (result == :dropped) == analysis.ruling.is_dropped

  // A question that counts, and that nobody got right, is flagged whatever its other figures are.
  claim if not analysis.ruling.is_dropped and analysis.tally.right == 0 { result.is_misfire() }

  // So is one that clearly rewards the weak.
  claim if not analysis.ruling.is_dropped and is_below(analysis.separation, -0.2) {
    result.is_misfire()
  }

  // A key that rewards the weak at all is never taken for one of two right answers.
  claim if is_below(analysis.separation, 0.0) { result is not :second_answer(_) }

  // The page never urges a teacher to accept an option that's accepted already, or that nobody
  // chose.
  claim if result is :wrong_key(choice) | :second_answer(choice) {
    not analysis.ruling.accepted.has(choice)
      and analysis.answers.any(option => option.answer == :chose(choice) and option.share.part > 0)
  }

  if analysis.ruling.is_dropped { return :dropped }
  if analysis.tally.right == 0 { return verdict_if_nobody_right(analysis) }
  if separates_below(analysis, backward_separation) { return verdict_if_backward(analysis) }
  usual_verdict(analysis)
}

// What claims mean by a figure that can be measured, and is under a limit.
spec fn is_below(figure: F64?, limit: F64) -> Bool { figure is some(value) and value < limit }

// With nobody right, a separation only tells the blanks from the wrong, so it has no say.
fn verdict_if_nobody_right(analysis: Analysis) -> Verdict {
  if rival(analysis, rival_share) is some(choice) { return :wrong_key(choice) }
  if consensus(analysis) is some(choice) { return :wrong_key(choice) }
  if is_mostly_blank(analysis) { :skipped } else { :nobody_right }
}

// A wrong key can fool all but the very best, so here a rival counts however few chose it.
fn verdict_if_backward(analysis: Analysis) -> Verdict {
  if rival(analysis, 0.0) is some(choice) { return :wrong_key(choice) }
  if consensus(analysis) is some(choice) { return :wrong_key(choice) }
  if is_mostly_blank(analysis) { :skipped } else { :confusing }
}

fn usual_verdict(analysis: Analysis) -> Verdict {
  if rival(analysis, rival_share) is some(choice) {
    // When the weak leave a question blank, every option leans toward the strong, even a wrong key.
    // So the key's marks mustn't favor the weak either.
    is_key_right = key_attracts_strong(analysis) and not separates_below(analysis, 0.0)
    return if is_key_right { :second_answer(choice) } else { :wrong_key(choice) }
  }

  if analysis.separation is some(separation) and separation >= sound_separation { return :sound }
  if consensus(analysis) is some(choice) { return :wrong_key(choice) }
  if analysis.share_right().fraction() >= easy_share { return :too_easy }
  if is_mostly_blank(analysis) { return :skipped }
  if analysis.separation is none { :unmeasured } else { :confusing }
}

// Returns the wrong option that most attracts strong students, if any does. It passes over one that
// nobody chose, or that under `least_share` of the students did.
fn rival(analysis: Analysis, least_share: F64) -> Choice? {
  var best: Choice? = none
  var best_pull = rival_pull
  for option in analysis.answers {
    :chose(choice) = option.answer else continue
    pull = option.pull else continue
    if analysis.ruling.accepted.has(choice) { continue }
    if option.share.part == 0 or option.share.fraction() < least_share { continue }
    if pull > best_pull { (best, best_pull) = (choice, pull) }
  }

  best
}

// Returns the wrong option that nearly everyone chose, if there is one. It can't be found by its
// pull, since the weak choose it as well as the strong.
fn consensus(analysis: Analysis) -> Choice? {
  for option in analysis.answers {
    :chose(choice) = option.answer else continue
    if not analysis.ruling.accepted.has(choice) and option.share.fraction() >= consensus_share {
      return choice
    }
  }

  none
}

fn key_attracts_strong(analysis: Analysis) -> Bool {
  analysis.answers.any(
    option => analysis.ruling.outcome(option.answer) == :right
      and option.pull is some(pull)
      and pull > 0.0
  )
}

fn separates_below(analysis: Analysis, limit: F64) -> Bool {
  analysis.separation is some(separation) and separation < limit
}

fn is_mostly_blank(analysis: Analysis) -> Bool {
  analysis.share_of(analysis.tally.blank).fraction() > skipped_share
}

// Returns the correction that's worth trying, given the ruling in force.
pub fn Verdict.remedy(self, ruling: Ruling) -> Ruling? {
  match self {
    :wrong_key(choice) => Ruling { accepted: [choice] }
    :second_answer(choice) => ruling.toggling(choice)
    :confusing | :skipped | :nobody_right => Ruling { ..ruling, is_dropped: true }
    else => none
  }
}

pub fn Verdict.is_misfire(self) -> Bool {
  self is :wrong_key(_) | :second_answer(_) | :confusing | :skipped | :nobody_right
}

// Returns the questions that misfire, starting with the one that separates students worst.
pub fn suspects(analyses: [Analysis]) -> List<Analysis> {
  claim every suspect in result { verdict_on(suspect).is_misfire() }
  claim every analysis in analyses {
    if verdict_on(analysis).is_misfire() {
      result.any(suspect => suspect.question == analysis.question)
    }
  }

  analyses
    .filter(analysis => verdict_on(analysis).is_misfire())
    .sorted_by(analysis => analysis.separation else 0.0)
}

// If no sheet has the right answer to a question that counts, it's flagged under any marking, and
// the teacher is offered a correction.
pub proof fn nobody_right_is_flagged(marked: Marked, question: Size) {
  require question < marked.exam.questions.size

  spec ruling = marked.rubric.rulings[question]

  require not ruling.is_dropped
  require every student in marked.exam.students {
    not is_accepted(student.answers[question], ruling)
  }

  claim if verdict_on(analyze(marked, question)) returns found {
    found.is_misfire() and found.remedy(ruling) is not none
  }
}

// A question that counts is also flagged, with a correction, if its separation is below −0.2.
pub proof fn rewarding_the_weak_is_flagged(marked: Marked, question: Size) {
  require question < marked.exam.questions.size

  spec ruling = marked.rubric.rulings[question]

  require not ruling.is_dropped

  claim if analyze(marked, question) returns analysis {
    if is_below(analysis.separation, -0.2) and verdict_on(analysis) returns found {
      found.is_misfire() and found.remedy(ruling) is not none
    }
  }
}

// Whatever is offered for a question whose separation is below 0, the key in force earns no marks
// after it.
pub proof fn remedy_keeps_no_backward_key(marked: Marked, question: Size, choice: Choice) {
  require question < marked.exam.questions.size

  spec ruling = marked.rubric.rulings[question]

  require ruling.accepted.has(choice)

  claim if analyze(marked, question) returns analysis {
    if is_below(analysis.separation, 0.0) and verdict_on(analysis).remedy(ruling) is some(offered) {
      marks(:chose(choice), offered, marked.rubric.scheme) <= 0
    }
  }
}
