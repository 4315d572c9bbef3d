// The rows of a rank table, which the page and the download both show.
import fields
import ./exam { Absentee }
import ./marking { Tally }
import ./moves { Move, moves_between }
import ./scoring { Marked, Sitting }

// `subjects` has none for each subject that the student didn't sit.
pub data RankRow { name: Text, class_name: Text, move: Move, tally: Tally, subjects: List<Move?> }

// `moves` has everyone, for the counts and the chart, even if `rows` has only some.
pub data Comparison { moves: List<Move>, rows: List<RankRow> }

// A name in a rank table, with no figures if the student was absent. It doesn't hold a whole
// RankRow, since the table takes longer to sort by a field that's nested deeper.
pub data Entry {
  id: Text,
  name: Text,
  class_name: Text,
  move: Move? = none,
  tally: Tally? = none,
  subjects: List<Move?> = [],
}

pub Entry is fields.Fields

// Lists the absent after everyone else, in their own order.
pub fn entries(rows: [RankRow], absent: [Absentee]) -> List<Entry> {
  ranked = rows.map(row => Entry {
    id: "{row.move.student}",
    name: row.name,
    class_name: row.class_name,
    move: row.move,
    tally: row.tally,
    subjects: row.subjects,
  })

  ranked + List.filled_by(absent.size, at => Entry {
    id: "absent {at}",
    name: absent[at].name,
    class_name: absent[at].class_name,
  })
}

spec fn rank_of(totals: [Int], student: Int) -> Int {
  require 0 <= student < totals.size

  1 + totals.count(other => other > totals[student])
}

// Says that a move has the scores at this position in two lists, and the ranks that they give.
spec fn is_move_at(move: Move, at: Int, before: [Int], after: [Int]) -> Bool {
  0 <= at < before.size == after.size
    and move.old_total == before[at]
    and move.total == after[at]
    and move.old_rank == rank_of(before, at)
    and move.rank == rank_of(after, at)
    and move.places == move.old_rank - move.rank
}

// Says that every figure in a row is that student's own, and that the counts explain the score.
spec fn is_true_of(row: RankRow, before: Marked, after: Marked) -> Bool {
  if not is_move_at(row.move, row.move.student, before.totals, after.totals) { return false }
  (sheet, scheme) = (after.exam.students[row.move.student], after.rubric.scheme)
  row.name == sheet.name
    and row.class_name == sheet.class_name
    and after.rubric.gives_counts(sheet.answers, row.tally.right, row.tally.wrong, row.tally.blank)
    and row.move.total == row.tally.right * scheme.reward - row.tally.wrong * scheme.penalty
}

// Says that this is a student's own move in a subject, or none if they didn't sit it.
spec fn is_true_in(found: Move?, student: Int, was: Sitting, now: Sitting) -> Bool {
  move = found else return not now.sitters.has(student)
  move.student == student
    and now.totals.size == now.sitters.size
    and any at, sitter in now.sitters {
      sitter == student and is_move_at(move, at, was.totals, now.totals)
    }
}

// Returns every student's move in one subject, where they sat it.
pub fn moves_in(before: Marked, after: Marked, subject: Size) -> List<Move?> {
  require subject < after.sittings.size == before.sittings.size
  require before.sittings[subject].sitters == after.sittings[subject].sitters
  claim result.size == after.totals.size
  claim every student, found in result {
    is_true_in(found, student, before.sittings[subject], after.sittings[subject])
  }

  sitting = after.sittings[subject]
  var moves = List<Move?>.filled(after.totals.size, none)
  for at, move in moves_between(before.sittings[subject].totals, sitting.totals) {
    student = sitting.sitters[at]
    moves[student] = Move { ..move, student }
  }

  moves
}

// Compares two markings of one exam, with the students in the order of their sheets.
pub fn compare(before: Marked, after: Marked, only_movers: Bool) -> Comparison {
  require before.totals.size == after.totals.size
  require before.sittings.size == after.sittings.size
  claim result.moves == moves_between(before.totals, after.totals)
  claim every row in result.rows { is_true_of(row, before, after) }
  claim every row in result.rows {
    row.subjects.size == after.exam.subjects.size and every subject, found in row.subjects {
      is_true_in(found, row.move.student, before.sittings[subject], after.sittings[subject])
    }
  }

  // Nobody is listed twice, and nobody whose rank changes is left out.
  claim result.rows.map(row => Int(row.move.student)) == range_list(0, after.totals.size)
    .filter(at => not only_movers or rank_of(before.totals, at) != rank_of(after.totals, at))

  by_subject = List.filled_by(after.exam.subjects.size, subject => moves_in(before, after, subject))
  moves = moves_between(before.totals, after.totals)
  var rows = List<RankRow>()
  for move in moves {
    if not only_movers or move.places != 0 {
      rows.push(row_for(move, after, by_subject.map(in_subject => in_subject[move.student])))
    }
  }

  Comparison { moves, rows }
}

fn row_for(move: Move, after: Marked, take subjects: List<Move?>) -> RankRow {
  student = after.exam.students[move.student]
  RankRow {
    name: student.name,
    class_name: student.class_name,
    move,
    tally: after.tally_of(move.student),
    subjects,
  }
}
