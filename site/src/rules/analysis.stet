// Measures a question. Ability here always means a student's marks on all the other questions.
import ./correlation { correlation }
import ./marking { Answer, Ruling, Tally, every_answer, marks, tally }
import ./ranking { band_count, bands }
import ./scoring { Marked }

// Some students out of a group.
pub data Share { part: Size, whole: Size }

// An empty group has no share to speak of, so look at `whole` before drawing one.
pub fn Share.fraction(self) -> F64 {
  if @whole == 0 { 0.0 } else { F64(@part) / F64(@whole) }
}

// `pull` is the correlation between giving this answer and ability. It's positive for an answer
// that attracts strong students.
pub data Popularity { answer: Answer, share: Share, pull: F64? }

// `separation` is the correlation between the marks for this question and ability. It goes by marks
// so that, under penalty marking, a blank isn't taken for a wrong answer.
pub data Analysis {
  key question: Size,
  ruling: Ruling,
  tally: Tally,
  separation: F64?,
  answers: List<Popularity>,
}

pub fn Analysis.share_of(self, count: Size) -> Share {
  Share { part: count, whole: @tally.right + @tally.wrong + @tally.blank }
}

pub fn Analysis.share_right(self) -> Share { @share_of(@tally.right) }

pub fn analyze(marked: Marked, question: Size) -> Analysis {
  require question < marked.exam.questions.size

  ruling = marked.rubric.rulings[question]
  given = marked.exam.answers_to(question)
  ability = marked.rest_scores(question)

  // A dropped question is measured by the marks that it would have given.
  counted = Ruling { ..ruling, is_dropped: false }
  earned = given.map(answer => marks(answer, counted, marked.rubric.scheme))

  Analysis {
    question,
    ruling,
    tally: tally(given.map(answer => ruling.outcome(answer))),
    separation: correlation(earned, ability),
    answers: every_answer.map(answer => popularity(answer, given, ability)),
  }
}

fn popularity(answer: Answer, given: [Answer], ability: [Int]) -> Popularity {
  Popularity {
    answer,
    share: Share { part: given.count(other => other == answer), whole: given.size },
    pull: correlation(given.map(other => Int(other == answer)), ability),
  }
}

// How many in each band of ability gave an answer, from the weakest band up.
pub data Curve { key answer: Answer, shares: List<Share> }

pub fn curves(marked: Marked, question: Size) -> List<Curve> {
  require question < marked.exam.questions.size

  given = marked.exam.answers_to(question)
  var by_band = List.filled(band_count, List<Answer>())
  for student, band in bands(marked.rest_scores(question)) { by_band[band].push(given[student]) }

  every_answer.map(answer => Curve {
    answer,
    shares: by_band.map(band => Share {
      part: band.count(other => other == answer),
      whole: band.size,
    }),
  })
}
