// A slow, plain version of the rules, written from the spec, for tests to compare with. It shares
// no code with them. An answer is a letter, or "-" for a blank.

pub data Sheet { name: Text, class_name: Text, answers: Text }

// A way of marking one question: the letters that earn its marks, with the main key first.
pub data Marking { letters: Text, is_dropped: Bool = false }

pub data Model {
  sheets: List<Sheet>,
  absent: List<Sheet>,

  // Each question has a pile of markings, with the printed key at the bottom.
  piles: List<List<Marking>>,

  // Each question's subject, in capitals. It's empty if the file has no Subject row.
  subjects: List<Text> = [],
  reward: Int = 4,
  penalty: Int = 1,
}

fn Sheet.has_an_answer(self) -> Bool { @answers.replace("-", "") != "" }

pub fn Model.new(printed_keys: Str, given: List<Sheet>) -> Model {
  sheets = given.map(sheet => {
    alike = given.filter(other => other.class_name.upper_ascii() == sheet.class_name.upper_ascii())
    Sheet { ..sheet, class_name: alike[0].class_name }
  })

  Model {
    sheets: sheets.filter(sheet => sheet.has_an_answer()),
    absent: sheets.filter(sheet => not sheet.has_an_answer()),
    piles: List.filled_by(printed_keys.size, at => [Marking { letters: printed_keys[at..at + 1] }]),
  }
}

pub fn Model.students(self) -> List<Int> { List.filled_by(@sheets.size, at => at) }

pub fn Model.questions(self) -> List<Int> { List.filled_by(@piles.size, at => at) }

// Takes the cells of a Subject row.
pub fn Model.set_subjects(edit self, cells: [Text]) {
  @subjects = @questions().map(question => {
    filled = cells[..question + 1].filter(cell => cell != "")
    filled[filled.size - 1].upper_ascii()
  })
}

// Returns the questions of this one's subject, including itself.
pub fn Model.alike(self, question: Int) -> List<Int> {
  @questions().filter(other => @subjects.get(other) == @subjects.get(question))
}

// Returns the students who sat this question's subject.
pub fn Model.sitters_for(self, question: Int) -> List<Int> {
  @students().filter(student => @alike(question).any(other => @answer(student, other) != "-"))
}

pub fn Model.marking(self, question: Int) -> Marking {
  @piles[question].last() else panic("the printed key is never taken off")
}

pub fn Model.undo(edit self, question: Int) {
  if @piles[question].size > 1 { _ = @piles[question].pop() }
}

pub fn Model.undo_all(edit self) {
  for edit pile in @piles { pile.truncate(1) }
}

pub fn Model.answer(self, student: Int, question: Int) -> Text {
  @sheets[student].answers[question..question + 1]
}

pub fn Model.is_right(self, student: Int, question: Int) -> Bool {
  @marking(question).letters.contains(@answer(student, question))
}

// What an answer is worth, supposing that its question counts.
pub fn Model.worth(self, student: Int, question: Int) -> Int {
  if @answer(student, question) == "-" { return 0 }
  if @is_right(student, question) { @reward } else { -@penalty }
}

pub fn Model.counted(self) -> List<Int> {
  @questions().filter(question => not @marking(question).is_dropped)
}

pub fn Model.total(self, student: Int) -> Int {
  @counted().sum(question => @worth(student, question))
}

pub fn Model.rank(self, student: Int) -> Int {
  1 + @students().count(other => @total(other) > @total(student))
}

// Adds up the other questions, where the rules subtract these from the total. Here and below, the
// first question that's left out is the one being judged, and gives the subject.
pub fn Model.ability(self, student: Int, left_out: [Int]) -> Int {
  @alike(left_out[0])
    .filter(question => @counted().has(question) and not left_out.has(question))
    .sum(question => @worth(student, question))
}

// Returns a student's score and rank in this question's subject, if they sat it.
pub fn Model.standing(self, student: Int, question: Int) -> (Int, Int)? {
  if not @sitters_for(question).has(student) { return none }
  counted = @alike(question).filter(other => @counted().has(other))
  scores = @students().map(each => counted.sum(other => @worth(each, other)))
  (scores[student], 1 + @sitters_for(question).count(other => scores[other] > scores[student]))
}

// Takes the ten best on the other questions of this one's subject, among those who sat it, and
// anyone level with the tenth.
pub fn Model.toppers(self, question: Int) -> List<Int> {
  sitters = @sitters_for(question)
  if sitters.size < 10 { return sitters }
  scores = @students().map(student => @ability(student, [question]))
  tenth = sitters.map(student => scores[student]).sorted().reversed()[9]
  sitters.filter(student => scores[student] >= tenth)
}

// Returns each answer that a topper gave, and how many did. It counts down from the most that an
// option could have, and tries A to D at each count.
pub fn Model.top_votes(self, question: Int) -> List<(Text, Int)> {
  best = @toppers(question)
  var found = List<(Text, Int)>()
  for count in reverse 1..=best.size {
    for option in ["A", "B", "C", "D"] {
      if @who_gave(best, question, option).size == count { found.push((option, count)) }
    }
  }

  blanks = @who_gave(best, question, "-").size
  if blanks > 0 { found.push(("-", blanks)) }
  found
}

// Starts at the strongest fifth, and steps down for each fifth of the students that's ahead. Each
// of the others in a tie is half ahead.
pub fn Model.fifth(self, student: Int, left_out: [Int]) -> Int {
  own = @ability(student, left_out)
  others = @sitters_for(left_out[0])
    .filter(other => other != student)
    .map(other => @ability(other, left_out))
  ahead = F64(others.count(other => other > own)) + F64(others.count(other => other == own)) / 2.0
  4 - [1, 2, 3, 4].count(fifths => 5.0 * ahead >= F64(fifths * (others.size + 1)))
}

pub fn Model.in_fifth(self, fifth: Int, left_out: [Int]) -> List<Int> {
  @sitters_for(left_out[0]).filter(student => @fifth(student, left_out) == fifth)
}

pub fn Model.who_gave(self, students: [Int], question: Int, answer: Str) -> List<Int> {
  students.filter(student => @answer(student, question) == answer)
}

// Returns how many of these answers, each a student and a question, are right, wrong and blank.
pub fn Model.counts(self, answers: [(Int, Int)]) -> (Int, Int, Int) {
  (
    answers.count(((student, question)) => @is_right(student, question)),
    answers.count(
      ((student, question)) => @answer(student, question) != "-"
        and not @is_right(student, question)
    ),
    answers.count(((student, question)) => @answer(student, question) == "-"),
  )
}

// Returns how many of these students would miss `other`, if each did as their fifth does. Neither
// `other` nor the question that's open has a say in the fifths.
pub fn Model.usual_misses(self, students: [Int], opened: Int, other: Int) -> F64 {
  left_out = [other, opened]
  students.sum(student => {
    peers = @in_fifth(@fifth(student, left_out), left_out)
    F64(peers.count(peer => not @is_right(peer, other))) / F64(peers.size)
  })
}

// The textbook's correlation, by distances from the mean, between `values` and ability.
pub fn Model.against_ability(self, values: [Int], left_out: Int) -> F64? {
  abilities = @sitters_for(left_out).map(student => @ability(student, [left_out]))
  if values.min() == values.max() or abilities.min() == abilities.max() { return none }
  (xs, ys) = (from_mean(values), from_mean(abilities))
  List.filled_by(xs.size, at => xs[at] * ys[at]).sum() / xs.sum(x => x * x).sqrt()
    / ys.sum(y => y * y).sqrt()
}

pub fn Model.separation(self, question: Int) -> F64? {
  @against_ability(@sitters_for(question).map(student => @worth(student, question)), question)
}

fn from_mean(values: [Int]) -> List<F64> {
  mean = F64(values.sum()) / F64(values.size)
  values.map(value => F64(value) - mean)
}
