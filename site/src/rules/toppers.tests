import ./decisions { Decisions }
import ./fixtures { marked_of }
import ./sheets/reader { read_exam }

test "the tenth is a topper, and the eleventh is one only if they're level" {
  nine = List<Str>.filled(9, "AAA")
  expect toppers(marked_of(["A--", "AA-"] + nine), 0) == [1, 2, 3, 4, 5, 6, 7, 8, 9, 10]
  expect toppers(marked_of(["A--", "AA-", "B-A"] + nine), 0) == [1, 2, 3, 4, 5, 6, 7, 8, 9, 10, 11]
}

test "a score below zero can be a topper's, and so can everyone's in one large tie" {
  expect top_line(marked_of(["BB"]), 0).toppers == 1
  expect top_line(marked_of(List<Str>.filled(40, "BB")), 0).toppers == 40
}

test "equal counts go from A to D, and blanks come last even if they're the most" {
  line = top_line(marked_of(["-A", "DA", "-A", "BA", "CA", "-A", "CA"]), 0)
  expect line.votes.map(votes => (votes.answer, votes.count))
    == [(:chose(:c), 2), (:chose(:b), 1), (:chose(:d), 1), (:blank, 3)]
}

test "names are in a reader's order, and two who share one are both listed" {
  names = ["Zoya", "S10", "asha", "Émile", "Dev", "S2", "Dev", "Farah"]
  exam = read_exam("Name,Class,Q1\nKey,,A\n{names.map(name => "{name},East,A").join("\n")}")
  expect top_list(Decisions {}.mark(exam), 0).map(topper => "{topper.name} {topper.student}")
    == ["asha 2", "Dev 4", "Dev 6", "Émile 3", "Farah 7", "S2 5", "S10 1", "Zoya 0"]
}
