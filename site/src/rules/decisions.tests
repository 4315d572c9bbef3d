import ./fixtures { exam_of }

test "corrections to one question are undone newest first, and leave other questions alone" {
  exam = exam_of(["AA", "BA", "-B"])
  rekeyed = Decisions {}.corrected(Correction { question: 0, ruling: Ruling { accepted: [:b] } })
  dropped = rekeyed.corrected(Correction {
    question: 0,
    ruling: Ruling { accepted: [:b], is_dropped: true },
  })

  both = dropped.corrected(Correction { question: 1, ruling: Ruling { accepted: [:b] } })
  expect rekeyed.mark(exam).totals == [3, 8, -1]
  expect dropped.mark(exam).totals == [4, 4, -1]
  expect both.mark(exam).totals == [-1, -1, 4]
  expect both.undone(0).mark(exam).totals == [-2, 3, 4]
  expect both.undone(0).undone(0).mark(exam).totals == [3, -2, 4]
  expect both.undone(0).undone(0).undone(1).mark(exam).totals == [8, 3, -1]
  expect both.as_printed().mark(exam).totals == [8, 3, -1]
}

test "undoing a question that was never corrected does nothing" {
  decisions = Decisions {}.corrected(Correction { question: 0, ruling: Ruling { accepted: [:b] } })
  expect decisions.undone(1) == decisions
}
