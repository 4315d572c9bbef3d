// Looks into the students who gave one answer: their classes, and what else they missed.
import ./analysis { Share }
import ./exam { Exam }
import ./marking { Answer, Choice, Ruling, Tally, tally }
import ./ranking { Band, band_count, bands }
import ./scoring { Marked }

pub data InClass { key class_name: Text, names: List<Text>, share: Share, stands_out: Bool }

// Another question, and how the choosers did on it. `expected` is how many of them would have
// missed it if each did as their band of ability does. Without that, the list would just be the
// hardest questions. `favorite` is their commonest wrong option, with how many chose it.
pub data Miss {
  key question: Size,
  tally: Tally,
  expected: F64,
  favorite: (Choice, Size)?,
  stands_out: Bool,
}

pub fn Miss.count(self) -> Int { @tally.wrong + @tally.blank }

// Says whether a count is too far above what's expected for chance to be a likely cause. That takes
// three students, and two and a half standard deviations.
fn stands_out(found: Share, expected: F64) -> Bool {
  excess = F64(found.part) - expected
  excess >= 3.0 and excess > 2.5 * (expected * (1.0 - expected / F64(found.whole))).sqrt()
}

// Returns every class, starting with the one where the largest share gave this answer.
pub fn classes(exam: Exam, question: Size, answer: Answer) -> List<InClass> {
  require question < exam.questions.size

  var sizes = Map<Text, Int>(), choosers = Map<Text, List<Text>>()
  for student in exam.students {
    sizes.get_or_insert(student.class_name, 0) += 1
    edit names = choosers.get_or_insert(student.class_name, [])
    if student.answers[question] == answer { names.push(student.name) }
  }

  overall = F64(choosers.values().sum(names => names.size)) / F64(exam.students.size)
  found = choosers.map((class_name, names) => {
    share = Share { part: names.size, whole: sizes[class_name] }
    InClass {
      class_name,
      names: names.sorted(),
      share,
      stands_out: stands_out(share, overall * F64(share.whole)),
    }
  })

  found.sorted_by(class => -class.share.fraction())
}

// Returns the other questions that any of them missed, starting with the one that they missed
// furthest beyond what's expected. A dropped question can't be missed.
pub fn other_misses(marked: Marked, question: Size, answer: Answer) -> List<Miss> {
  require question < marked.exam.questions.size

  is_chooser = marked.exam.answers_to(question).map(given => given == answer)
  ability = bands(marked.rest_scores(question))

  var misses = List<Miss>()
  for other, ruling in marked.rubric.rulings {
    if other == question or ruling.is_dropped { continue }
    miss = miss_on(marked, other, is_chooser, ability)
    if miss.count() > 0 { misses.push(miss) }
  }

  misses.sorted_by(miss => miss.expected - F64(miss.count()))
}

fn miss_on(marked: Marked, question: Size, is_chooser: [Bool], ability: [Band]) -> Miss {
  ruling = marked.rubric.rulings[question]
  var missed = List.filled(band_count, Share { part: 0, whole: 0 })
  var theirs = List<Answer>(), their_bands = List<Band>()
  for student, given in marked.exam.answers_to(question) {
    band = ability[student]
    missed[band].whole += 1
    if ruling.outcome(given) != :right { missed[band].part += 1 }
    if is_chooser[student] {
      theirs.push(given)
      their_bands.push(band)
    }
  }

  found = tally(theirs.map(given => ruling.outcome(given)))
  expected = their_bands.sum(band => missed[band].fraction())
  Miss {
    question,
    tally: found,
    expected,
    favorite: commonest_wrong(theirs, ruling),
    stands_out: stands_out(Share { part: found.wrong + found.blank, whole: theirs.size }, expected),
  }
}

fn commonest_wrong(answers: [Answer], ruling: Ruling) -> (Choice, Size)? {
  wrong =
    Choice.all.filter(choice => not ruling.accepted.has(choice) and answers.has(:chose(choice)))
  wrong
    .map(choice => (choice, Size(answers.count(given => given == :chose(choice)))))
    .max_by(((_, count)) => count)
}
