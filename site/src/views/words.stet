// How figures and verdicts are put into words.
import ../rules/analysis { Analysis, Share }
import ../rules/marking { Answer, Ruling, Scheme }
import ../rules/verdict { Verdict }

pub fn percent(share: Share) -> Text {
  if share.whole == 0 { return "–" }
  "{(200 * share.part + share.whole) / (2 * share.whole)}%"
}

// A figure that rounds to zero gets no sign.
pub fn decimal(value: F64?, places: Int = 2) -> Text {
  number = value else return "–"
  digits = number.abs().to_fixed(places)
  if number < 0.0 and digits != 0.0.to_fixed(places) { "−{digits}" } else { digits }
}

pub table scheme_name(scheme: Scheme) -> Str {
  :plain           => "+1 right, no penalty"
  :four_minus_one  => "+4 right, −1 wrong"
  :three_minus_one => "+3 right, −1 wrong"
}

pub table verdict_name(verdict: Verdict) -> Str {
  :wrong_key(_)     => "Wrong key?"
  :second_answer(_) => "Two answers?"
  :confusing        => "Confusing?"
  :skipped          => "Mostly blank"
  :nobody_right     => "Nobody right"
  :too_easy         => "Very easy"
  :unmeasured       => "Can't be judged"
  :sound            => "Sound"
  :dropped          => "Dropped"
}

pub fn explanation(verdict: Verdict, analysis: Analysis, subject: Text?) -> Text {
  (ruling, rest) = (analysis.ruling, rest_of(subject))
  match verdict {
    :wrong_key(choice) => "The key says {key_letters(ruling)}, but it's {choice.letter} that strong students choose. Work the question again."
    :second_answer(choice) => "The key says {key_letters(ruling)}, but {choice.letter} attracts strong students too. Could it also be right?"
    :confusing => "Marks here say little about ability. Look for a misprint, a missing figure or unclear wording."
    :skipped if analysis.tally.right == 0 =>
      "Most students left it blank, and nobody is marked right. Was it taught?"
    :skipped =>
      "Most students left it blank, and its marks say little about ability. Was it taught?"
    :nobody_right =>
      "No student chose {key_letters(ruling)}. Check the key, and look for a misprint."
    :too_easy => "Nearly everyone is marked right, so it tells few students apart."
    :unmeasured => "Everyone has the same marks, here or on {rest}, so there's nothing to compare."
    :sound => "Students who do well on {rest} tend to do well here too."
    :dropped =>
      "It no longer counts toward anyone's score. These figures show how it would do if it did."
  }
}

// Names the other questions that a question is judged against.
pub fn rest_of(subject: Text?) -> Text { "the rest of {subject else "the paper"}" }

pub fn key_letters(ruling: Ruling) -> Text {
  ruling.accepted.map(choice => choice.letter).join(" or ")
}

pub fn correction_name(ruling: Ruling, was_dropped: Bool) -> Text {
  if ruling.is_dropped { return "Drop the question" }
  if was_dropped { return "Bring it back, keyed {key_letters(ruling)}" }
  if ruling.accepted.size == 1 {
    "Rekey to {key_letters(ruling)}"
  } else {
    "Accept {key_letters(ruling)}"
  }
}

pub fn whole(number: Int) -> Text {
  if number < 0 { "−{-number}" } else { "{number}" }
}

pub table answer_name(answer: Answer) -> Str {
  :chose(choice) => choice.letter
  :blank         => "Blank"
}

pub fn answer_deed(answer: Answer) -> Text {
  if answer is :chose(choice) { "chose {choice.letter}" } else { "left it blank" }
}

// Returns the class that colors an answer.
pub table hue(answer: Answer) -> Literal {
  :chose(:a) => "answer-a"
  :chose(:b) => "answer-b"
  :chose(:c) => "answer-c"
  :chose(:d) => "answer-d"
  :blank     => "answer-blank"
}

// Returns the class that colors a verdict.
pub table tone(verdict: Verdict) -> Literal {
  :wrong_key(_)                   => "danger"
  :second_answer(_) or :confusing => "warning"
  :skipped or :nobody_right       => "warning"
  :sound                          => "success"
  else                            => "quiet"
}

expect percent(Share { part: 2, whole: 3 }) == "67%"
expect percent(Share { part: 0, whole: 0 }) == "–"
expect decimal(-0.214) == "−0.21"
expect decimal(-0.004) == "0.00"
