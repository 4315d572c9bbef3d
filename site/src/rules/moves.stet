// Compares two markings of the same exam, to find whose rank changes.
import ./ranking { ranks }

pub data Standing { total: Int, rank: Int }

pub data Move { key student: Size, before: Standing, after: Standing }

// Returns how many places the student rose, which is negative for a fall.
pub fn Move.places(self) -> Int { @before.rank - @after.rank }

pub fn moves_between(before: [Int], after: [Int]) -> List<Move> {
  require before.size == after.size
  claim result.size == before.size
  claim every at, move in result {
    move.student == at
      and move.before.total == before[at]
      and move.after.total == after[at]
      and move.before.rank == 1 + before.count(other => other > before[at])
      and move.after.rank == 1 + after.count(other => other > after[at])
  }

  (old_ranks, new_ranks) = (ranks(before), ranks(after))
  List.filled_by(before.size, student => Move {
    student,
    before: Standing { total: before[student], rank: old_ranks[student] },
    after: Standing { total: after[student], rank: new_ranks[student] },
  })
}

test "a student can fall with no change of total, or gain marks and stay put" {
  moves = moves_between([9, 7, 5, 0], [9, 7, 10, 4])
  expect moves.map(move => move.places()) == [-1, -1, 2, 0]
}
