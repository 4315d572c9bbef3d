import ./decisions { Correction, Decisions }
import ./fixtures { exam_of, marked_of }

test "a miss that they share comes before a question that everyone missed" {
  // Apart from the first question and the third, all four have the same marks.
  misses = other_misses(marked_of(["BDCA", "BD-A", "ADAA", "ADAA"], scheme: :plain), 0, :chose(:b))
  expect misses.map(miss => (miss.question, miss.expected)) == [(2, 1.0), (1, 2.0)]
  expect misses[0].tally == Tally { right: 0, wrong: 1, blank: 1 }
  expect misses[1].favorite == (:d, 2)
}

test "missing a question doesn't make it usual for them to miss it" {
  // Apart from these two questions all twenty are alike, and half of them missed the second.
  marked = marked_of(List.filled_by(20, at => if at < 10 { "BBA" } else { "AAA" }))
  misses = other_misses(marked, 0, :chose(:b))
  expect misses.map(miss => (miss.count(), miss.expected, miss.stands_out)) == [(10, 5.0, true)]
}

test "their favorite wrong option is the commonest, and not the first or the last" {
  misses = other_misses(marked_of(["BB", "BC", "BC", "BD", "AD", "AD"]), 0, :chose(:b))
  expect misses[0].favorite == (:c, 2)
}

test "a dropped question isn't missed" {
  drop = Correction { question: 1, ruling: Ruling { accepted: [:a], is_dropped: true } }
  marked = Decisions {}.corrected(drop).mark(exam_of(["BB-", "AAA"]))
  misses = other_misses(marked, 0, :chose(:b))
  expect misses.map(miss => miss.question) == [2]
  expect misses[0].favorite is none
}

test "classes are ordered by their share, and not by their count" {
  found = classes(exam_of(["B", "B", "A"]), 0, :chose(:b))
  expect found.map(class => "{class.class_name} {class.share.part}/{class.share.whole}")
    == ["West 1/1", "East 1/2"]
}
