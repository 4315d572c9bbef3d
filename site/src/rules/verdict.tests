import ./analysis { Popularity, Share, analyze }
import ./fixtures { marked_of }
import ./marking { Tally }

// Judges a question from its answers, which are given from the weakest student to the strongest.
fn verdict_for(answers: Str) -> Verdict {
  sheets = List.filled_by(
    answers.size,
    at => "{answers[at..at + 1]}{"A".repeat(at)}{"-".repeat(answers.size - at)}",
  )
  verdict_on(analyze(marked_of(sheets.map(sheet => sheet[..])), 0))
}

expect verdict_for("BCDBCAAAAA") == :sound
expect verdict_for("AADBCCCCCC") == :wrong_key(:c)
expect verdict_for("BDDBCCCCCC") == :wrong_key(:c)
expect verdict_for("CDCDABBAAB") == :second_answer(:b)
expect verdict_for("ABCD--DCBA") == :confusing
expect verdict_for("-A-B--B-A-") == :skipped
expect verdict_for("AAAAAAAAAA") == :too_easy
expect verdict_for("BBBBBBBBBB") == :wrong_key(:b)
expect verdict_for("BCCBDDBCCB") == :nobody_right
expect verdict_for("BCDBC-----") == :nobody_right
expect verdict_for("BCDB------") == :skipped
expect verdict_for("BBBBBBBBB-") == :wrong_key(:b)
expect verdict_for("DBDB--CCCC") == :wrong_key(:c)
expect verdict_on(analyze(marked_of(["A", "B"]), 0)) == :unmeasured

// The strongest student's slip doesn't make a rival of an option that so few chose.
expect verdict_for("BCBCBCBCAAAAAAAAAAAD") == :sound

// The figures of a question that's keyed A, for 100 students. Whoever's wrong chose B.
fn figures(
  right: Size,
  blank: Size,
  separation: F64 = 0.0,
  pull_of_a: F64 = 0.0,
  pull_of_b: F64 = 0.0,
) -> Analysis {
  wrong = 100 - right - blank
  Analysis {
    question: 0,
    number: 1,
    ruling: Ruling { accepted: [:a] },
    tally: Tally { right, wrong, blank },
    separation,
    answers: [
      Popularity { answer: :chose(:a), share: Share { part: right, whole: 100 }, pull: pull_of_a },
      Popularity { answer: :chose(:b), share: Share { part: wrong, whole: 100 }, pull: pull_of_b },
      Popularity { answer: :blank, share: Share { part: blank, whole: 100 }, pull: 0.9 },
    ],
  }
}

test "a rival needs a tenth of the students, and a pull above 0.1" {
  expect verdict_on(figures(50, 40, pull_of_b: 0.101)) == :wrong_key(:b)
  expect verdict_on(figures(51, 40, pull_of_b: 0.101)) == :confusing
  expect verdict_on(figures(50, 40, pull_of_b: 0.1)) == :confusing
  expect verdict_on(figures(50, 40, pull_of_a: 0.001, pull_of_b: 0.101)) == :second_answer(:b)
}

test "a key that has a rival is wrong below a separation of 0, whichever way it leans" {
  expect verdict_on(figures(50, 40, separation: -0.001, pull_of_a: 0.3, pull_of_b: 0.2))
    == :wrong_key(:b)
  expect verdict_on(figures(50, 40, separation: 0.0, pull_of_a: 0.3, pull_of_b: 0.2))
    == :second_answer(:b)
}

test "below a separation of −0.2, a rival can be one student, but still needs its pull" {
  expect verdict_on(figures(60, 39, separation: -0.201, pull_of_b: 0.101)) == :wrong_key(:b)
  expect verdict_on(figures(60, 39, separation: -0.2, pull_of_b: 0.101)) == :confusing
  expect verdict_on(figures(60, 39, separation: -0.201, pull_of_b: 0.1)) == :confusing
}

test "below a separation of −0.2, very easy gives way to confusing, and the other flags stay" {
  expect verdict_on(figures(90, 0, separation: -0.201)) == :confusing
  expect verdict_on(figures(90, 0, separation: -0.2)) == :too_easy
  expect verdict_on(figures(1, 51, separation: -0.201)) == :skipped
  expect verdict_on(figures(10, 0, separation: -0.201)) == :wrong_key(:b)
}

test "a separation of 0.2 is sound, unless the key has a rival" {
  expect verdict_on(figures(50, 0, separation: 0.2)) == :sound
  expect verdict_on(figures(50, 0, separation: 0.199)) == :confusing
  expect verdict_on(figures(50, 0, separation: 0.5, pull_of_a: 0.5, pull_of_b: 0.2))
    == :second_answer(:b)
}

test "a wrong option that nine tenths chose doubts the key, unless the question is sound" {
  expect verdict_on(figures(10, 0)) == :wrong_key(:b)
  expect verdict_on(figures(11, 0)) == :confusing
  expect verdict_on(figures(10, 0, separation: 0.2)) == :sound
}

test "very easy takes nine tenths right, and mostly blank takes over half, not counting the wrong" {
  expect verdict_on(figures(90, 0)) == :too_easy
  expect verdict_on(figures(89, 0)) == :confusing
  expect verdict_on(figures(1, 51)) == :skipped
  expect verdict_on(figures(1, 50)) == :confusing
}

test "with nobody right, the same thresholds choose the flag, and the separation has no say" {
  separation = each(-0.5, 0.0, 0.2, 0.9)
  expect verdict_on(figures(0, 90, separation: separation, pull_of_b: 0.101)) == :wrong_key(:b)
  expect verdict_on(figures(0, 91, separation: separation, pull_of_b: 0.101)) == :skipped
  expect verdict_on(figures(0, 10, separation: separation)) == :wrong_key(:b)
  expect verdict_on(figures(0, 11, separation: separation)) == :nobody_right
  expect verdict_on(figures(0, 51, separation: separation)) == :skipped
  expect verdict_on(figures(0, 50, separation: separation)) == :nobody_right
}
