test "equal totals share a rank, and the next rank is skipped" {
  expect ranks([5, 9, -2, 5, 0]) == [2, 1, 5, 2, 4]
  expect ranks([3, 3, 3]) == [1, 1, 1]
  expect ranks([]).is_empty()
}

test "ten different scores put two students in each fifth" {
  expect fifths_of([9, 0, 1, 8, 2, 7, 3, 6, 4, 5]) == [4, 0, 0, 4, 1, 3, 1, 3, 2, 2]
}

test "a tie stays in one fifth, where its middle falls" {
  expect fifths_of([1, 5, 5, 5, 9]) == [0, 2, 2, 2, 4]
  expect fifths_of([]).is_empty()
}

test "half a student isn't rounded up or down" {
  // Above the pair is half a student, which is under a fifth of five, but not under a fifth of two.
  expect fifths_of([9, 9, 3, 2, 1]) == [4, 4, 2, 1, 0]
  expect fifths_of([9, 9]) == [3, 3]
}

test "a small exam leaves fifths empty, and so does one where everyone ties" {
  expect fifths_of([7]) == [4]
  expect fifths_of([-1, 2]) == [2, 4]
  expect fifths_of([3, 3, 3, 3, 3, 3]) == [2, 2, 2, 2, 2, 2]
}

test "a higher score is never in a weaker fifth" (scores: List<Int>) {
  found = fifths_of(scores)
  for i, one in scores {
    for j, other in scores { expect one < other or found[i] >= found[j] }
  }
}
