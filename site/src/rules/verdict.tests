import ./analysis { analyze }
import ./fixtures { marked_of }

// Judges a question from its answers, which are given from the weakest student to the strongest.
fn verdict_for(answers: Str) -> Verdict {
  sheets = List.filled_by(
    answers.size,
    at => "{answers[at..at + 1]}{"A".repeat(at)}{"-".repeat(answers.size - at)}",
  )
  verdict_on(analyze(marked_of(sheets.map(sheet => sheet[..])), 0))
}

expect verdict_for("BCDBCAAAAA") == :sound
expect verdict_for("AADBCCCCCC") == :wrong_key(:c)
expect verdict_for("BDDBCCCCCC") == :wrong_key(:c)
expect verdict_for("CDCDABBAAB") == :second_answer(:b)
expect verdict_for("ABCD--DCBA") == :confusing
expect verdict_for("-A-B--B-A-") == :skipped
expect verdict_for("AAAAAAAAAA") == :too_easy
expect verdict_for("BBBBBBBBBB") == :unmeasured

// The strongest student's slip doesn't make a rival of an option that so few chose.
expect verdict_for("BCBCBCBCAAAAAAAAAAAD") == :sound
