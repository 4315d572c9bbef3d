// Puts students in order, as ranks and as fifths of ability. Neither ever splits a tie.

pub const fifth_count = 5

// A fifth of the students, where 0 is the weakest.
pub type Fifth = Int where 0 <= it < fifth_count

fn count_above(ascending: [Int], score: Int) -> Size {
  proved require every j in 0..ascending.size {
    every i in 0..j { ascending[i] <= ascending[j] }
  }

  claim result == ascending.count(other => other > score)

  ascending.size - ascending.partition_point(other => other <= score)
}

fn count_equal(ascending: [Int], score: Int) -> Size {
  proved require every j in 0..ascending.size {
    every i in 0..j { ascending[i] <= ascending[j] }
  }

  claim result == ascending.count_of(score)

  ascending.partition_point(other => other <= score)
    - ascending.partition_point(other => other < score)
}

// Returns each student's rank. After a tie the next rank is skipped, as in 1, 2, 2, 4.
pub fn ranks(totals: [Int]) -> List<Int> {
  claim result.size == totals.size
  claim every at, total in totals { result[at] == 1 + totals.count(other => other > total) }

  ascending = totals.sorted()
  totals.map(total => 1 + count_above(ascending, total))
}

// Two students share a rank just when their totals are equal, and otherwise the higher total wins.
pub proof fn ranks_are_fair(totals: [Int], one: Size, other: Size) {
  require one < totals.size and other < totals.size
  claim (ranks(totals)[one] == ranks(totals)[other]) == (totals[one] == totals[other])
  claim (ranks(totals)[one] < ranks(totals)[other]) == (totals[one] > totals[other])
}

// Returns each student's fifth. A tie goes into the one where its middle falls, so fifths differ in
// size, and any of them may be empty.
pub fn fifths_of(scores: [Int]) -> List<Fifth> {
  claim result.size == scores.size
  claim every at, score in scores { is_in_fifth(scores, score, result[at]) }

  // The fifths never run backward, so equal scores share one.
  claim every i, one in scores {
    every j, other in scores { one < other or result[i] >= result[j] }
  }

  prove every one in scores {
    every other in scores {
      one < other or halves_above(scores, one) <= halves_above(scores, other)
    }
  }

  // A large exam has far fewer scores than students, so each score's fifth is only worked out once.
  ascending = scores.sorted()
  var known_fifths = Map<Int, Fifth>()
  for at, score in ascending {
    invariant every done in ascending[..at] { known_fifths.has(done) }
    invariant every known, fifth in known_fifths { is_in_fifth(scores, known, fifth) }

    if at > 0 and score == ascending[at - 1] { continue }
    halves = 2 * count_above(ascending, score) + count_equal(ascending, score) - 1
    known_fifths[score] = Fifth(fifth_count - 1 - halves * fifth_count / (2 * scores.size))
  }

  scores.map(score => known_fifths[score])
}

// A student is in the strongest fifth if under a fifth are above them, in the next if under two
// fifths are, and so on.
spec fn is_in_fifth(scores: [Int], score: Int, fifth: Int) -> Bool {
  (4 - fifth) * 2 * scores.size <= 5 * halves_above(scores, score) < (5 - fifth) * 2 * scores.size
}

// Above a student are all who scored higher, and half of the others in their tie. Counting them in
// halves leaves nothing to round.
spec fn halves_above(scores: [Int], score: Int) -> Int {
  2 * scores.count(other => other > score) + scores.count_of(score) - 1
}

// Only ties can make the fifths uneven. Without any, each is within one student of a true fifth.
pub proof fn fifths_are_fifths(scores: [Int], fifth: Fifth) {
  require scores.all_distinct(score => score)
  claim scores.size - 5 < 5 * fifths_of(scores).count(found => found == fifth) < scores.size + 5

  // The fifth is a stretch of the ranks, and with no ties each rank is held by one student.
  spec places = ranks(scores)
  spec first = ((4 - fifth) * scores.size + 4) / 5 + 1
  spec next = ((5 - fifth) * scores.size + 4) / 5 + 1
  each_rank_is_held(places, first, next)

  // With no ties, those above a student are just those with a better rank.
  prove every at, score in scores { halves_above(scores, score) == 2 * (places[at] - 1) }
  prove every at, place in places { (fifths_of(scores)[at] == fifth) == (first <= place < next) }
  prove fifths_of(scores).count(found => found == fifth)
    == places.count(place => first <= place < next)
}

proof fn each_rank_is_held(places: [Int], from: Int, to: Int) {
  require places.all_distinct(place => place) and 1 <= from <= to <= places.size + 1
  require every place in places { 1 <= place <= places.size }
  claim places.count(place => from <= place < to) == to - from

  pigeonhole_in_range(places.filter(place => place < from), place => place, 1, from)
  pigeonhole_in_range(places.filter(place => from <= place < to), place => place, from, to)
  pigeonhole_in_range(places.filter(place => to <= place), place => place, to, places.size + 1)
}
