// How one answer to one question is marked.
import fields

pub table Choice | letter: Str {
  a              | "A"
  b              | "B"
  c              | "C"
  d              | "D"
}

pub type Answer = blank | chose(Choice)

pub const every_answer: List<Answer> = [:chose(:a), :chose(:b), :chose(:c), :chose(:d), :blank]

pub type Outcome = right | wrong | blank

// The options that earn a question's marks.
pub type Key = List<Choice> where it.size >= 1, "must accept at least one option"

// How a question is marked. A dropped question keeps its key, so that it can still be judged.
pub data Ruling { accepted: Key, is_dropped: Bool = false }

// Marks are whole numbers, so no total is ever rounded and a tie is always exact.
pub table Scheme  | reward: Int | penalty: Int {
  plain           | 1           | 0
  four_minus_one  | 4           | 1
  three_minus_one | 3           | 1
}

// What claims mean by a right answer.
pub spec fn is_accepted(answer: Answer, ruling: Ruling) -> Bool {
  answer is :chose(choice) and ruling.accepted.has(choice)
}

pub fn Ruling.outcome(self, answer: Answer) -> Outcome {
  claim (result == :blank) == (answer == :blank)
  claim (result == :right) == (any choice in @accepted { answer == :chose(choice) })

  match answer {
    :blank => :blank
    :chose(choice) => if @accepted.has(choice) { :right } else { :wrong }
  }
}

// Adds an option to the key, or takes it off again. The first option always stays.
pub fn Ruling.toggling(self, extra: Choice) -> Ruling {
  claim result.accepted[0] == @accepted[0]
  claim if extra != @accepted[0] { result.accepted.has(extra) != @accepted.has(extra) }
  claim every other: Choice {
    other == extra or result.accepted.has(other) == @accepted.has(other)
  }

  if not @accepted.has(extra) { return Ruling { accepted: @accepted + [extra] } }
  Ruling { accepted: [@accepted[0]] + @accepted[1..].filter(choice => choice != extra) }
}

pub fn Ruling.is_same_as(self, other: Ruling) -> Bool {
  // A correction is only ignored as the same if it would change nobody's marks.
  claim if result {
    every answer: Answer {
      every scheme: Scheme { marks(answer, self, scheme) == marks(answer, other, scheme) }
    }
  }

  // And one that would only list the same options in another order is ignored.
  claim if @is_dropped == other.is_dropped and is_permutation(@accepted, other.accepted) { result }

  @is_dropped == other.is_dropped
    and Choice.all.all(choice => @accepted.has(choice) == other.accepted.has(choice))
}

pub fn marks(answer: Answer, ruling: Ruling, scheme: Scheme) -> Int {
  spec outcome = ruling.outcome(answer)
  claim if ruling.is_dropped or answer == :blank { result == 0 }
  claim if not ruling.is_dropped and outcome == :right { result == scheme.reward and result > 0 }
  claim if not ruling.is_dropped and outcome == :wrong { result == -scheme.penalty }

  // Marks are lost for a wrong answer under penalty marking, and for nothing else.
  claim (result < 0) == (outcome == :wrong and scheme != :plain and not ruling.is_dropped)

  if ruling.is_dropped { return 0 }
  match ruling.outcome(answer) {
    :right => scheme.reward
    :wrong => -scheme.penalty
    :blank => 0
  }
}

pub data Tally { right: Size, wrong: Size, blank: Size }

pub Tally is fields.Fields

pub fn tally(outcomes: [Outcome]) -> Tally {
  claim result.right == outcomes.count(outcome => outcome is :right)
  claim result.wrong == outcomes.count(outcome => outcome is :wrong)
  claim result.blank == outcomes.count(outcome => outcome is :blank)
  claim result.right + result.wrong + result.blank == outcomes.size

  Tally {
    right: outcomes.count(outcome => outcome == :right),
    wrong: outcomes.count(outcome => outcome == :wrong),
    blank: outcomes.count(outcome => outcome == :blank),
  }
}

// Counts some students' answers to one question.
pub fn Ruling.tally(self, answers: [Answer]) -> Tally {
  claim result.blank == answers.count_of(:blank)
  claim result.right == answers.count(answer => is_accepted(answer, self))
  claim result.right + result.wrong + result.blank == answers.size

  tally(answers.map(answer => @outcome(answer)))
}
