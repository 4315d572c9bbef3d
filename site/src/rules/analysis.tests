import ../sample/sitting { made_up_exam }
import ./decisions { Correction, Decisions }
import ./fixtures { exam_of, marked_of }

test "a question that has nothing to do with the others doesn't separate anyone" {
  // Against totals that included it, this question would get 0.71.
  expect analyze(marked_of(["AA", "AB", "BA", "BB"]), 0).separation == 0.0
}

test "a paper of one question has nothing to judge it by" {
  expect analyze(marked_of(["A", "B"]), 0).separation is none
}

test "under penalty marking, a blank lies between a right answer and a wrong one" {
  analysis = analyze(marked_of(["AA", "--", "BB"]), 0)
  expect analysis.separation == 1.0
  expect analysis.tally == Tally { right: 1, wrong: 1, blank: 1 }
  expect analysis.answers.map(option => option.share.part) == [1, 1, 0, 0, 1]
}

test "fifths leave the question out" {
  // With the first question counted, the first student would pass the second.
  found = curves(marked_of(["A----", "BA---", "-AA--", "CAAA-", "CAAAA"]), 0)
  expect found.map(curve => curve.shares.map(share => "{share.part}").join(""))
    == ["10000", "01000", "00011", "00000", "00100"]
}

test "correcting a question never changes which students its answers are seen to attract" {
  exam = made_up_exam()
  before = Decisions {}.mark(exam)
  ruling = Ruling { accepted: [:c, :d], is_dropped: each(false, true) }
  for question in 0..exam.questions.size {
    after = Decisions {}.corrected(Correction { question, ruling }).mark(exam)
    expect analyze(after, question).answers == analyze(before, question).answers
    expect curves(after, question) == curves(before, question)
  }
}

test "a dropped question keeps its separation" {
  drop = Correction { question: 0, ruling: Ruling { accepted: [:a], is_dropped: true } }
  expect analyze(Decisions {}.corrected(drop).mark(exam_of(["AA", "BB"])), 0).separation == 1.0
}
