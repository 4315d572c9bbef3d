// Looks into the students who gave one answer: their classes, and what else they missed.
import ./analysis { Share }
import ./exam { Exam, Student }
import ./marking { Answer, Choice, Ruling, Tally, is_accepted }
import ./ranking { Fifth, fifth_count, fifths_of }
import ./scoring { Marked, differ_only_at, scores_without_agree }

pub data InClass { key class_name: Text, names: List<Text>, share: Share, stands_out: Bool }

// Another question, and how the choosers who sat its subject did on it. `expected` is how many of
// them would have missed it if each did as their fifth of ability does. Without that, the list
// would just be the hardest questions. `favorite` is their commonest wrong option, with how many
// chose it.
pub data Miss {
  key question: Size,
  tally: Tally,
  expected: F64,
  favorite: (Choice, Size)?,
  stands_out: Bool,
}

pub fn Miss.count(self) -> Int { @tally.wrong + @tally.blank }

pub fn Miss.out_of(self) -> Int { @tally.right + @count() }

// Says whether a count is too far above what's expected for chance to be a likely cause. That takes
// three students, and two and a half standard deviations.
fn stands_out(found: Share, expected: F64) -> Bool {
  excess = F64(found.part) - expected
  excess >= 3.0 and excess > 2.5 * (expected * (1.0 - expected / F64(found.whole))).sqrt()
}

// Returns every class that sat the question's subject, starting with the one where the largest
// share gave this answer.
pub fn classes(exam: Exam, question: Size, answer: Answer) -> List<InClass> {
  require question < exam.questions.size

  spec sheets = exam.sitters(exam.subject_of(question)).map(at => exam.students[at])
  claim are_classes_of(result, sheets, question, answer)

  sitters = exam.sitters(exam.subject_of(question)).map(at => exam.students[at])
  classes_among(sitters, question, answer)
}

// Says that every student's class is there, and that each class counts its own students.
spec fn are_classes_of(
  found: [InClass],
  students: [Student],
  question: Size,
  answer: Answer,
) -> Bool {
  require students.all(student => question < student.answers.size)

  (every student in students { found.any(class => class.class_name == student.class_name) })
    and every class in found {
      class.share.whole == students.count(student => student.class_name == class.class_name)
        and class.share.part == students.count(
          student => student.class_name == class.class_name and student.answers[question] == answer
        )
    }
}

fn classes_among(students: [Student], question: Size, answer: Answer) -> List<InClass> {
  require students.size >= 1 and students.all(student => question < student.answers.size)
  claim are_classes_of(result, students, question, answer)

  var sizes = Map<Text, Int>(), choosers = Map<Text, List<Text>>()
  for at, student in students {
    invariant every name: Text {
      (sizes.get(name) else 0) == students[..at].count(other => other.class_name == name)
        and (choosers.get(name)?.size else 0) == students[..at].count(
          other => other.class_name == name and other.answers[question] == answer
        )
    }

    sizes.get_or_insert(student.class_name, 0) += 1
    edit names = choosers.get_or_insert(student.class_name, [])
    if student.answers[question] == answer { names.push(student.name) }
  }

  overall = F64(choosers.values().sum(names => names.size)) / F64(students.size)
  found = choosers.map((class_name, names) => {
    share = Share { part: names.size, whole: sizes[class_name] }
    InClass {
      class_name,
      names: names.sorted(),
      share,
      stands_out: stands_out(share, overall * F64(share.whole)),
    }
  })

  prove every student in students { choosers.has(student.class_name) }
  prove every name, _ in choosers { found.any(class => class.class_name == name) }
  prove every student in students { found.any(class => class.class_name == student.class_name) }
  found.sorted_by(class => -class.share.fraction())
}

// Returns the choosers' items, from a list that has one for each student.
spec fn of_choosers<T: Exact>(items: [T], is_chooser: [Bool]) -> [T] {
  require items.size <= is_chooser.size

  range_list(0, items.size).filter(at => is_chooser[at]).map(at => items[at])
}

// Says, for each student who sat the listed question's subject, whether they also sat the open
// one's, and gave this answer to it. So an absence is never taken for a blank.
spec fn gave(marked: Marked, opened: Size, answer: Answer, listed: Size) -> [Bool] {
  require opened < marked.exam.questions.size and listed < marked.exam.questions.size

  marked.sitters_for(listed).map(
    at => marked.sitters_for(opened).has(at) and marked.exam.students[at].answers[opened] == answer
  )
}

spec fn is_missed(marked: Marked, question: Size, is_chooser: [Bool]) -> Bool {
  require question < marked.exam.questions.size
    and is_chooser.size == marked.sitters_for(question).size

  ruling = marked.rubric.rulings[question]
  theirs = of_choosers(marked.answers_to(question), is_chooser)
  not ruling.is_dropped and theirs.count(answer => is_accepted(answer, ruling)) < theirs.size
}

// Says that a miss counts the choosers' own answers, and compares them with their own fifths.
spec fn is_true_of(miss: Miss, marked: Marked, is_chooser: [Bool], ability: [Fifth]) -> Bool {
  require miss.question < marked.exam.questions.size
  require is_chooser.size == ability.size == marked.sitters_for(miss.question).size

  (answers, ruling) = (marked.answers_to(miss.question), marked.rubric.rulings[miss.question])
  theirs = of_choosers(answers, is_chooser)
  miss.tally.blank == theirs.count_of(:blank)
    and miss.tally.right == theirs.count(answer => is_accepted(answer, ruling))
    and miss.tally.right + miss.tally.wrong + miss.tally.blank == theirs.size
    and identical(
      miss.expected,
      usual_misses(of_choosers(ability, is_chooser), missed_by_fifth(answers, ruling, ability)),
    )
}

// Returns the other questions that any of them missed, starting with the one that they missed
// furthest beyond what's expected. A dropped question can't be missed.
pub fn other_misses(marked: Marked, question: Size, answer: Answer) -> List<Miss> {
  require question < marked.exam.questions.size
  claim every miss in result {
    miss.question < marked.exam.questions.size
      and miss.question != question
      and not marked.rubric.rulings[miss.question].is_dropped
  }

  // What's usual for them goes by scores that leave out both this question and the listed one.
  claim every miss in result {
    is_true_of(
      miss,
      marked,
      gave(marked, question, answer, miss.question),
      fifths_of(marked.scores_without(question, miss.question)),
    )
  }

  // Another question that counts is listed just when one of them didn't get it right.
  claim every miss in result { miss.count() > 0 }
  claim every other in 0..marked.exam.questions.size {
    if other != question and is_missed(marked, other, gave(marked, question, answer, other)) {
      result.any(miss => miss.question == other)
    }
  }

  gave_it = who_gave(marked, question, answer)

  var misses = List<Miss>()
  for other, ruling in marked.rubric.rulings {
    if other == question or ruling.is_dropped { continue }
    ability = fifths_of(marked.scores_without(question, other))
    is_chooser = marked.sitters_for(other).map(student => gave_it[student])
    prove is_chooser == gave(marked, question, answer, other)
    miss = miss_on(marked, other, is_chooser, ability)
    if miss.count() > 0 { misses.push(miss) }
  }

  misses.sorted_by(miss => miss.expected - F64(miss.count()))
}

fn who_gave(marked: Marked, question: Size, answer: Answer) -> List<Bool> {
  require question < marked.exam.questions.size
  claim result.size == marked.exam.students.size
  claim every at, student in marked.exam.students {
    result[at] == (marked.sitters_for(question).has(at) and student.answers[question] == answer)
  }

  sitters = marked.sitters_for(question)
  var gave_it = List.filled(marked.exam.students.size, false)
  for student in sitters {
    gave_it[student] = marked.exam.students[student].answers[question] == answer
  }

  gave_it
}

fn miss_on(marked: Marked, question: Size, is_chooser: [Bool], ability: [Fifth]) -> Miss {
  proved require question < marked.exam.questions.size
  proved require is_chooser.size == ability.size == marked.sitters_for(question).size
  claim result.question == question and is_true_of(result, marked, is_chooser, ability)

  (answers, ruling) = (marked.answers_to(question), marked.rubric.rulings[question])
  theirs = choosers_only(answers, is_chooser)
  found = ruling.tally(theirs)
  expected =
    usual_misses(choosers_only(ability, is_chooser), missed_by_fifth(answers, ruling, ability))
  Miss {
    question,
    tally: found,
    expected,
    favorite: commonest_wrong(theirs, ruling),
    stands_out: stands_out(Share { part: found.wrong + found.blank, whole: theirs.size }, expected),
  }
}

fn choosers_only<T: Equal + Copy + Owned>(items: [T], is_chooser: [Bool]) -> List<T> {
  require items.size == is_chooser.size
  claim result == of_choosers(items, is_chooser)

  var kept = List<T>()
  for at, item in items {
    if is_chooser[at] { kept.push(item) }
  }

  kept
}

// Returns how many in each fifth didn't get a question right, whether they were wrong or blank.
fn missed_by_fifth(answers: [Answer], ruling: Ruling, ability: [Fifth]) -> List<Share> {
  require answers.size == ability.size
  claim result.size == fifth_count
  claim every fifth, share in result {
    share.whole == ability.count_of(fifth)
      and share.part == range_list(0, answers.size)
        .count(at => ability[at] == fifth and not is_accepted(answers[at], ruling))
  }

  var missed = List.filled(fifth_count, Share { part: 0, whole: 0 })
  for student, given in answers {
    invariant every fifth, share in missed {
      share.whole == ability[..student].count_of(fifth)
        and share.part == range_list(0, student)
          .count(at => ability[at] == fifth and not is_accepted(answers[at], ruling))
    }

    missed[ability[student]].whole += 1
    if ruling.outcome(given) != :right { missed[ability[student]].part += 1 }
  }

  missed
}

fn usual_misses(their_fifths: [Fifth], missed: [Share]) -> F64 {
  require missed.size == fifth_count

  their_fifths.sum(fifth => missed[fifth].fraction())
}

fn commonest_wrong(answers: [Answer], ruling: Ruling) -> (Choice, Size)? {
  wrong =
    Choice.all.filter(choice => not ruling.accepted.has(choice) and answers.has(:chose(choice)))
  wrong
    .map(choice => (choice, Size(answers.count(given => given == :chose(choice)))))
    .max_by(((_, count)) => count)
}

// However a question is keyed, those who gave an answer have the same misses, and the same usual.
pub proof fn key_cannot_sway_misses(one: Marked, other: Marked, question: Size, answer: Answer) {
  require question < one.exam.questions.size and differ_only_at(one, other, question)
  claim every miss in other_misses(one, question, answer) {
    every same in other_misses(other, question, answer) {
      miss.question != same.question
        or (miss.tally == same.tally and identical(miss.expected, same.expected))
    }
  }

  prove every listed in 0..one.exam.questions.size {
    one.sitters_for(listed) == other.sitters_for(listed)
      and one.answers_to(listed) == other.answers_to(listed)
      and gave(one, question, answer, listed) == gave(other, question, answer, listed)
  }

  prove every listed in 0..one.exam.questions.size {
    if listed != question {
      if one.scores_without(question, listed) returns first {
        if other.scores_without(question, listed) returns second { first == second }
      }
    }
  } by {
    if listed != question { scores_without_agree(one, other, question, listed) }
  }
}
