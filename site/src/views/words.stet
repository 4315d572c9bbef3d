// How figures and verdicts are put into words.
import ../rules/analysis { Share }
import ../rules/marking { Scheme }
import ../rules/verdict { Verdict }

pub fn percent(share: Share) -> Text {
  if share.whole == 0 { return "–" }
  "{(200 * share.part + share.whole) / (2 * share.whole)}%"
}

// A figure that rounds to zero gets no sign.
pub fn decimal(value: F64?, places: Int = 2) -> Text {
  number = value else return "–"
  digits = number.abs().to_fixed(places)
  if number < 0.0 and digits != 0.0.to_fixed(places) { "−{digits}" } else { digits }
}

pub table scheme_name(scheme: Scheme) -> Str {
  :plain           => "+1 right, no penalty"
  :four_minus_one  => "+4 right, −1 wrong"
  :three_minus_one => "+3 right, −1 wrong"
}

pub table verdict_name(verdict: Verdict) -> Str {
  :wrong_key(_)     => "Wrong key?"
  :second_answer(_) => "Two answers?"
  :confusing        => "Confusing?"
  :skipped          => "Mostly blank"
  :too_easy         => "Very easy"
  :unmeasured       => "Can't be judged"
  :sound            => "Sound"
  :dropped          => "Dropped"
}

// Returns the class that colors a verdict.
pub table tone(verdict: Verdict) -> Literal {
  :wrong_key(_)                               => "danger"
  :second_answer(_) or :confusing or :skipped => "warning"
  :sound                                      => "success"
  else                                        => "quiet"
}

expect percent(Share { part: 2, whole: 3 }) == "67%"
expect percent(Share { part: 0, whole: 0 }) == "–"
expect decimal(-0.214) == "−0.21"
expect decimal(-0.004) == "0.00"
