// Measures a question by those who sat its subject. Ability here always means a student's marks on
// that subject's other questions.
import ./correlation { correlation }
import ./marking { Answer, Ruling, Scheme, Tally, every_answer, is_accepted, marks }
import ./ranking { Fifth, fifth_count, fifths_of }
import ./scoring { Marked, differ_only_at, rest_scores_agree }

// Some students out of a group.
pub data Share { part: Size, whole: Size }

// An empty group has no share to speak of, so look at `whole` before drawing one.
pub fn Share.fraction(self) -> F64 {
  if @whole == 0 { 0.0 } else { F64(@part) / F64(@whole) }
}

// `pull` is the correlation between giving this answer and ability. It's positive for an answer
// that attracts strong students.
pub data Popularity { answer: Answer, share: Share, pull: F64? }

// `separation` is the correlation between the marks for this question and ability. It goes by marks
// so that, under penalty marking, a blank isn't taken for a wrong answer.
pub data Analysis {
  key question: Size,
  number: Int,
  ruling: Ruling,
  tally: Tally,
  separation: F64?,
  answers: List<Popularity>,
}

pub fn Analysis.share_of(self, count: Size) -> Share {
  Share { part: count, whole: @tally.right + @tally.wrong + @tally.blank }
}

pub fn Analysis.share_right(self) -> Share { @share_of(@tally.right) }

// What claims mean by the marks for an answer, whether or not its question is dropped.
spec fn worth(answer: Answer, ruling: Ruling, scheme: Scheme) -> Int {
  if answer == :blank {
    0
  } else if is_accepted(answer, ruling) {
    scheme.reward
  } else {
    -scheme.penalty
  }
}

pub fn analyze(marked: Marked, question: Size) -> Analysis {
  require question < marked.exam.questions.size
  claim result.question == question and result.ruling == marked.rubric.rulings[question]

  spec answers = marked.answers_to(question)
  claim result.tally.blank == answers.count_of(:blank)
  claim result.tally.right == answers.count(answer => is_accepted(answer, result.ruling))
  claim result.tally.right + result.tally.wrong + result.tally.blank == answers.size

  // The separation and every pull are measured against the scores that leave the question out.
  spec rest = marked.rest_scores(question)
  claim identical(
    result.separation,
    correlation(answers.map(answer => worth(answer, result.ruling, marked.rubric.scheme)), rest),
  )
  claim result.answers.map(option => option.answer) == every_answer
  claim every option in result.answers {
    option.share.part == answers.count_of(option.answer)
      and option.share.whole == answers.size
      and identical(
        option.pull,
        correlation(answers.map(answer => Int(answer == option.answer)), rest),
      )
  }

  ruling = marked.rubric.rulings[question]
  given = marked.answers_to(question)
  ability = marked.rest_scores(question)

  // A dropped question is measured by the marks that it would have given.
  counted = Ruling { ..ruling, is_dropped: false }
  earned = given.map(answer => marks(answer, counted, marked.rubric.scheme))

  Analysis {
    question,
    number: marked.exam.questions[question].number,
    ruling,
    tally: ruling.tally(given),
    separation: correlation(earned, ability),
    answers: every_answer.map(answer => popularity(answer, given, ability)),
  }
}

fn popularity(answer: Answer, given: [Answer], ability: [Int]) -> Popularity {
  Popularity {
    answer,
    share: share_giving(answer, given),
    pull: correlation(given.map(other => Int(other == answer)), ability),
  }
}

// How many in each fifth of ability gave an answer, from the weakest fifth up.
pub data Curve { key answer: Answer, shares: List<Share> }

spec fn answers_in(fifth: Int, answers: [Answer], fifths: [Fifth]) -> [Answer] {
  require answers.size <= fifths.size

  range_list(0, answers.size).filter(at => fifths[at] == fifth).map(at => answers[at])
}

pub fn curves(marked: Marked, question: Size) -> List<Curve> {
  require question < marked.exam.questions.size

  // Each point counts one fifth of the students, by the scores that leave the question out.
  claim are_curves_of(result, marked.answers_to(question), fifths_of(marked.rest_scores(question)))

  curves_by(marked.answers_to(question), fifths_of(marked.rest_scores(question)))
}

spec fn are_curves_of(found: [Curve], answers: [Answer], fifths: [Fifth]) -> Bool {
  require answers.size == fifths.size

  found.map(curve => curve.answer) == every_answer and every curve in found {
    curve.shares.size == fifth_count and every fifth, share in curve.shares {
      share.whole == answers_in(fifth, answers, fifths).size
        and share.part == answers_in(fifth, answers, fifths).count_of(curve.answer)
    }
  }
}

fn curves_by(answers: [Answer], fifths: [Fifth]) -> List<Curve> {
  require answers.size == fifths.size
  claim are_curves_of(result, answers, fifths)

  var by_fifth = List.filled(fifth_count, List<Answer>())
  for student, own in fifths {
    invariant by_fifth.size == fifth_count
    invariant every fifth, members in by_fifth {
      members == range_list(0, student).filter(at => fifths[at] == fifth).map(at => answers[at])
    }

    by_fifth[own].push(answers[student])
  }

  every_answer.map(answer => Curve {
    answer,
    shares: by_fifth.map(members => share_giving(answer, members)),
  })
}

fn share_giving(answer: Answer, given: [Answer]) -> Share {
  claim result.part == given.count_of(answer) and result.whole == given.size

  Share { part: given.count(other => other == answer), whole: given.size }
}

// However a question is keyed, and whether or not it's dropped, its answers are seen to attract the
// same students. So a wrong key can't hide the evidence against it.
pub proof fn key_cannot_sway_evidence(one: Marked, other: Marked, question: Size) {
  require question < one.exam.questions.size and differ_only_at(one, other, question)
  claim identical(analyze(one, question).answers, analyze(other, question).answers)
  claim curves(one, question) == curves(other, question)

  rest_scores_agree(one, other, question)
}
