// Compares two markings of the same exam, to find whose rank changes.
import fields
import ./ranking { ranks }

// A student's old and new score and rank, on the whole paper or in one subject. `places` is how far
// they rose, and is negative for a fall.
pub data Move {
  key student: Size,
  old_total: Int,
  total: Int,
  old_rank: Int,
  rank: Int,
  places: Int,
}

pub Move is fields.Fields

pub fn moves_between(before: [Int], after: [Int]) -> List<Move> {
  require before.size == after.size
  claim result.size == before.size
  claim every at, move in result {
    move.student == at
      and move.old_total == before[at]
      and move.total == after[at]
      and move.old_rank == 1 + before.count(other => other > before[at])
      and move.rank == 1 + after.count(other => other > after[at])
      and move.places == move.old_rank - move.rank
  }

  (old_ranks, new_ranks) = (ranks(before), ranks(after))
  List.filled_by(before.size, student => Move {
    student,
    old_total: before[student],
    total: after[student],
    old_rank: old_ranks[student],
    rank: new_ranks[student],
    places: old_ranks[student] - new_ranks[student],
  })
}

test "a student can fall with no change of total, or gain marks and stay put" {
  moves = moves_between([9, 7, 5, 0], [9, 7, 10, 4])
  expect moves.map(move => move.places) == [-1, -1, 2, 0]
}
