import ./fixtures { marked_of }

test "the tenth is a topper, and the eleventh is one only if they're level" {
  nine = List<Str>.filled(9, "AAA")
  expect toppers(marked_of(["A--", "AA-"] + nine), 0) == [1, 2, 3, 4, 5, 6, 7, 8, 9, 10]
  expect toppers(marked_of(["A--", "AA-", "-AA"] + nine), 0) == [1, 2, 3, 4, 5, 6, 7, 8, 9, 10, 11]
}

test "a score below zero can be a topper's, and so can everyone's in one large tie" {
  expect top_line(marked_of(["BB"]), 0).toppers == 1
  expect top_line(marked_of(List<Str>.filled(40, "BB")), 0).toppers == 40
}

test "equal counts go from A to D, and blanks come last even if they're the most" {
  line = top_line(marked_of(["-A", "DA", "-A", "BA", "CA", "-A", "CA"]), 0)
  expect line.votes.map(votes => (votes.answer, votes.count))
    == [(:chose(:c), 2), (:chose(:b), 1), (:chose(:d), 1), (:blank, 3)]
}
