// Puts students in order, as ranks and as bands of ability. Neither ever splits a tie.

pub const band_count = 5

// A fifth of the students, where 0 is the weakest.
pub type Band = Int where 0 <= it < band_count

fn count_above(ascending: [Int], score: Int) -> Size {
  proved require every j in 0..ascending.size {
    every i in 0..j { ascending[i] <= ascending[j] }
  }

  claim result == ascending.count(other => other > score)

  ascending.size - ascending.partition_point(other => other <= score)
}

// Returns each student's rank. After a tie the next rank is skipped, as in 1, 2, 2, 4.
pub fn ranks(totals: [Int]) -> List<Int> {
  claim result.size == totals.size
  claim every at, total in totals { result[at] == 1 + totals.count(other => other > total) }

  ascending = totals.sorted()
  totals.map(total => 1 + count_above(ascending, total))
}

// Two students share a rank just when their totals are equal, and otherwise the higher total wins.
pub proof fn ranks_are_fair(totals: [Int], one: Size, other: Size) {
  require one < totals.size and other < totals.size
  claim (ranks(totals)[one] == ranks(totals)[other]) == (totals[one] == totals[other])
  claim (ranks(totals)[one] < ranks(totals)[other]) == (totals[one] > totals[other])
}

// Returns each student's band. A tie that straddles two bands goes into the stronger one, so bands
// differ a little in size, and in a small exam some may be empty.
pub fn bands(scores: [Int]) -> List<Band> {
  claim result.size == scores.size
  claim every i, one in scores {
    every j, other in scores { one != other or result[i] == result[j] }
  }

  ranks(scores).map(rank => Band(band_count - 1 - (rank - 1) * band_count / scores.size))
}
