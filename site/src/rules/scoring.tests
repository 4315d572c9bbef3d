import ./fixtures { exam_of, marked_of }

test "a wrong answer costs the penalty, and a blank costs nothing" {
  sheets = ["AAB", "AA-", "BCD", "---"]
  expect marked_of(sheets).totals == [7, 8, -3, 0]
  expect marked_of(sheets, scheme: :three_minus_one).totals == [5, 6, -3, 0]
  expect marked_of(sheets, scheme: :plain).totals == [2, 2, 0, 0]
}

test "a dropped question neither earns nor costs, and either of two keys earns" {
  rulings: List<Ruling> = [
    Ruling { accepted: [:a], is_dropped: true },
    Ruling { accepted: [:b, :c] },
  ]
  marked = Marked(exam_of(["AA", "BB", "-C"]), Rubric { rulings, scheme: :four_minus_one })
  expect marked.totals == [-1, 4, 4]
  expect marked.rest_scores(0) == [-1, 4, 4]
}

test "rest scores leave out a question's penalty as well as its reward" {
  expect marked_of(["AAB", "BAB", "-AB"]).rest_scores(0) == [3, 3, 3]
}
