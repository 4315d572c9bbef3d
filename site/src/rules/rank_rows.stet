// The rows of a rank table, which the page and the download both show.
import fields
import ./exam { Absentee }
import ./moves { Move, moves_between }
import ./scoring { Marked, Sitting }

// A student's old and new figures in one subject.
pub data InSubject { old_rank: Int, rank: Int, old_total: Int, total: Int }

pub InSubject is fields.Fields

// `subjects` has none for each subject that the student didn't sit.
pub data Row {
  student: Size,
  name: Text,
  class_name: Text,
  old_rank: Int,
  rank: Int,
  places: Int,
  old_total: Int,
  total: Int,
  right: Int,
  wrong: Int,
  blank: Int,
  subjects: List<InSubject?>,
}

pub Row is fields.Fields

// A name in a rank table. An absent student has no row of figures.
pub data Entry { id: Text, name: Text, class_name: Text, row: Row? }

pub Entry is fields.Fields

// Lists the absent after everyone else, in their own order.
pub fn entries(rows: [Row], absent: [Absentee]) -> List<Entry> {
  ranked =
    rows.map(row => Entry { id: "{row.student}", name: row.name, class_name: row.class_name, row })
  ranked + List.filled_by(absent.size, at => Entry {
    id: "absent {at}",
    name: absent[at].name,
    class_name: absent[at].class_name,
    row: none,
  })
}

spec fn rank_of(totals: [Int], student: Int) -> Int {
  require 0 <= student < totals.size

  1 + totals.count(other => other > totals[student])
}

// Says that every figure in a row is that student's own, and that the counts explain the score.
spec fn is_true_of(row: Row, before: Marked, after: Marked) -> Bool {
  if not row.student < before.totals.size == after.totals.size { return false }
  (sheet, scheme) = (after.exam.students[row.student], after.rubric.scheme)
  row.name == sheet.name
    and row.class_name == sheet.class_name
    and row.old_total == before.totals[row.student]
    and row.total == after.totals[row.student]
    and row.old_rank == rank_of(before.totals, row.student)
    and row.rank == rank_of(after.totals, row.student)
    and row.places == row.old_rank - row.rank
    and after.rubric.gives_counts(sheet.answers, row.right, row.wrong, row.blank)
    and row.total == row.right * scheme.reward - row.wrong * scheme.penalty
}

// Says that these are a student's own figures in a subject, or none if they didn't sit it.
spec fn is_true_in(found: InSubject?, student: Int, was: Sitting, now: Sitting) -> Bool {
  figures = found else return not now.students.has(student)
  was.totals.size == now.totals.size == now.students.size and any at, sitter in now.students {
    sitter == student
      and figures.old_total == was.totals[at]
      and figures.total == now.totals[at]
      and figures.old_rank == rank_of(was.totals, at)
      and figures.rank == rank_of(now.totals, at)
  }
}

// Returns every student's figures in one subject, where they sat it.
pub fn figures_in(before: Marked, after: Marked, subject: Size) -> List<InSubject?> {
  require subject < after.sittings.size == before.sittings.size
  require before.sittings[subject].students == after.sittings[subject].students
  claim result.size == after.totals.size
  claim every student, found in result {
    is_true_in(found, student, before.sittings[subject], after.sittings[subject])
  }

  sitting = after.sittings[subject]
  var figures = List<InSubject?>.filled(after.totals.size, none)
  for at, move in moves_between(before.sittings[subject].totals, sitting.totals) {
    figures[sitting.students[at]] = InSubject {
      old_rank: move.before.rank,
      rank: move.after.rank,
      old_total: move.before.total,
      total: move.after.total,
    }
  }

  figures
}

// Compares two markings of one exam, with the students in the order of their sheets.
pub fn rows_between(before: Marked, after: Marked, only_movers: Bool) -> List<Row> {
  require before.totals.size == after.totals.size
  require before.sittings.size == after.sittings.size
  claim every row in result { is_true_of(row, before, after) }
  claim every row in result {
    row.subjects.size == after.exam.subjects.size and every subject, found in row.subjects {
      is_true_in(found, row.student, before.sittings[subject], after.sittings[subject])
    }
  }

  // Nobody is listed twice, and nobody whose rank changes is left out.
  claim result.map(row => Int(row.student)) == range_list(0, after.totals.size)
    .filter(at => not only_movers or rank_of(before.totals, at) != rank_of(after.totals, at))

  by_subject =
    List.filled_by(after.exam.subjects.size, subject => figures_in(before, after, subject))
  var rows = List<Row>()
  for move in moves_between(before.totals, after.totals) {
    if not only_movers or move.places() != 0 {
      rows.push(row_for(move, after, by_subject.map(figures => figures[move.student])))
    }
  }

  rows
}

fn row_for(move: Move, after: Marked, take subjects: List<InSubject?>) -> Row {
  student = after.exam.students[move.student]
  counts = after.tally_of(move.student)
  Row {
    student: move.student,
    name: student.name,
    class_name: student.class_name,
    old_rank: move.before.rank,
    rank: move.after.rank,
    places: move.places(),
    old_total: move.before.total,
    total: move.after.total,
    right: counts.right,
    wrong: counts.wrong,
    blank: counts.blank,
    subjects,
  }
}
