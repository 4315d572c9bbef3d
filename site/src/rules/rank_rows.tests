import ./decisions { Correction, Decisions }
import ./fixtures { exam_of }
import ./marking { Ruling }

fn described(row: RankRow) -> Text {
  (move, counts) = (row.move, "{row.tally.right}/{row.tally.wrong}/{row.tally.blank}")
  "{row.name} {move.old_rank}>{move.rank} {move.old_total}>{move.total} {counts}"
}

test "a dropped question leaves the counts, whether it was right, wrong or blank" {
  exam = exam_of(["AAAB", "A-B-", "BAB-", "----"])
  drop = Correction { question: 0, ruling: Ruling { accepted: [:a], is_dropped: true } }
  (before, after) = (Decisions {}.mark(exam), Decisions {}.corrected(drop).mark(exam))
  expect compare(before, after, false).rows.map(described)
    == ["S0 1>1 11>7 2/1/0", "S1 2>4 3>-1 0/1/2", "S2 3>2 2>3 1/1/1", "S3 4>3 0>0 0/0/3"]

  // The first student loses marks and keeps their rank, and the last rises with the same marks.
  expect compare(before, after, true).rows.map(row => row.name) == ["S1", "S2", "S3"]
}
