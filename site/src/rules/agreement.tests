// Compares the rules with the plain model, on generated exams and corrections.
import random
import ./analysis { Analysis, analyze, curves }
import ./choosers { classes, other_misses }
import ./decisions { Correction, Decisions }
import ./marking { Answer, Choice, Ruling, Scheme, Tally }
import ./model { Marking, Model, Sheet }
import ./rank_rows { compare }
import ./scoring { Marked, Rubric }
import ./sheets/reader { read_exam }
import ./sheets/rows { Unreadable }
import ./toppers { top_line, top_list }

// On a paper of three questions, these go round twice.
type Place = Int where 0 <= it < 6

type Class = east | west | north | east_in_capitals
type Sheets = List<(Class, [Answer; 3])> where 1 <= it.size <= 12

// Blank sheets to add, each with roughly where it goes. They're seldom drawn by chance.
type Absences = List<(Class, u8)> where it.size <= 3

type Step = correct(Place, Choice, Choice?, Bool) | undo(Place) | undo_all | mark_by(Scheme)
type Steps = List<Step> where it.size <= 8

const answers: List<Answer> = [:chose(:a), :chose(:b), :chose(:c), :chose(:d), :blank]

fn letter(answer: Answer) -> Text {
  if answer is :chose(choice) { choice.name.upper_ascii() } else { "-" }
}

fn spelling(class: Class) -> Str {
  if class == :east_in_capitals { "EAST" } else { class.name }
}

fn cells(letters: Str) -> Text {
  List.filled_by(letters.size, at => ",{letters[at..at + 1]}").join("")
}

fn take_step(step: Step, edit decided: Decisions, edit model: Model) {
  match step {
    :correct(place, main, extra, is_dropped) => {
      question = place % model.piles.size
      accepted: List<Choice> = if extra is some(choice) { [main, choice] } else { [main] }
      decided = decided.corrected(Correction { question, ruling: Ruling { accepted, is_dropped } })
      letters = accepted.map(choice => letter(:chose(choice))).join("")
      model.piles[question].push(Marking { letters, is_dropped })
    }
    :undo(place) => {
      question = place % model.piles.size
      decided = decided.undone(question)
      model.undo(question)
    }
    :undo_all => {
      decided = decided.as_printed()
      model.undo_all()
    }
    :mark_by(scheme) => {
      decided.scheme = scheme
      (model.reward, model.penalty) = match scheme {
        :plain => (1, 0)
        :four_minus_one => (4, 1)
        :three_minus_one => (3, 1)
      }
    }
  }
}

fn counts_in(tally: Tally) -> (Int, Int, Int) { (tally.right, tally.wrong, tally.blank) }

// The two work out their fractions in different orders, so they can differ by a rounding.
fn is_close(found: F64?, expected: F64?) -> Bool {
  (some(one), some(other)) = (found, expected) else return found is none and expected is none
  (one - other).abs() < 1e-12
}

fn expect_ranks(before: Marked, after: Marked, was: Model, model: Model) {
  rows = compare(before, after, false).rows
  expect rows.map(row => (row.move.old_total, row.move.old_rank, row.move.total, row.move.rank))
    == model.students().map(at => (was.total(at), was.rank(at), model.total(at), model.rank(at)))
  expect rows.map(row => counts_in(row.tally))
    == model.students().map(at => model.counts(model.counted().map(question => (at, question))))

  // Each subject is known here by its first question.
  firsts = model.questions().filter(at => model.subjects.size > 0 and model.alike(at)[0] == at)
  for at, row in rows {
    expect row.subjects.map(found => found.map(move => (move.old_total, move.old_rank)))
      == firsts.map(first => was.standing(at, first))
    expect row.subjects.map(found => found.map(move => (move.total, move.rank)))
      == firsts.map(first => model.standing(at, first))
  }
}

fn expect_evidence(marked: Marked, model: Model, question: Place) {
  (analysis, lines) = (analyze(marked, question), curves(marked, question))
  sitters = model.sitters_for(question)
  expect counts_in(analysis.tally) == model.counts(sitters.map(at => (at, Int(question))))
  expect is_close(analysis.separation, model.separation(question))

  fifths = List.filled_by(5, fifth => model.in_fifth(fifth, [Int(question)]))
  for at, answer in answers {
    gave_it = sitters.map(student => Int(model.answer(student, question) == letter(answer)))
    expect analysis.answers[at].answer == answer and lines[at].answer == answer
    expect analysis.answers[at].share.part == gave_it.sum()
    expect is_close(analysis.answers[at].pull, model.against_ability(gave_it, question))
    expect lines[at].shares.map(share => (Int(share.part), Int(share.whole))) == fifths.map(
      fifth => (Int(model.who_gave(fifth, question, letter(answer)).size), Int(fifth.size))
    )
  }
}

fn expect_misses(marked: Marked, model: Model, question: Place, answer: Answer) {
  everyone = model.who_gave(model.sitters_for(question), question, letter(answer))
  misses = other_misses(marked, question, answer)
  expect misses.map(miss => Int(miss.question)).sorted() == model.counted().filter(
    other => other != question
      and everyone.any(at => model.sitters_for(other).has(at) and not model.is_right(at, other))
  )

  for at, miss in misses {
    group = everyone.filter(student => model.sitters_for(miss.question).has(student))
    expect counts_in(miss.tally)
      == model.counts(group.map(student => (student, Int(miss.question))))
    expect is_close(miss.expected, model.usual_misses(group, question, miss.question))

    wrong = group.filter(student => not model.is_right(student, miss.question))
    votes = ["A", "B", "C", "D"].map(option => model.who_gave(wrong, miss.question, option).size)
    if miss.favorite is some((choice, count)) {
      expect count > 0 and count == votes.max() and count == votes[Int(choice)]
    } else {
      expect votes.max() == 0
    }

    for later in misses[at + 1..] {
      expect F64(miss.count()) - miss.expected >= F64(later.count()) - later.expected
    }
  }
}

fn expect_classes(marked: Marked, model: Model, question: Place, answer: Answer) {
  found = classes(marked.exam, question, answer)
  expect found.map(class => class.class_name).sorted()
    == Set.of(model.sitters_for(question).map(at => model.sheets[at].class_name)).keys().sorted()

  for class in found {
    members =
      model.sitters_for(question).filter(at => model.sheets[at].class_name == class.class_name)
    names = model.who_gave(members, question, letter(answer)).map(at => model.sheets[at].name)
    expect (class.names, class.share.part, class.share.whole)
      == (names.sorted(), names.size, members.size)
  }
}

fn expect_toppers(marked: Marked, model: Model, question: Place) {
  line = top_line(marked, question)
  expect line.toppers == model.toppers(question).size
  expect line.votes.map(votes => (letter(votes.answer), Int(votes.count)))
    == model.top_votes(question)

  // The names count up from S0, so in order of name they're in the order of their sheets.
  expect top_list(marked, question)
      .map(topper => (topper.name, topper.class_name, letter(topper.answer)))
    == model.toppers(question)
      .map(at => (model.sheets[at].name, model.sheets[at].class_name, model.answer(at, question)))
}

// Returns a file's sheets, with the blank ones put among the others.
fn sheets_of(given: [(Class, Text)], absences: Absences) -> List<Sheet> {
  var sheets = List.filled_by(given.size, at => Sheet {
    name: "S{at}",
    class_name: spelling(given[at].0),
    answers: given[at].1,
  })

  for at, (class, place) in absences {
    blanks = "-".repeat(given[0].1.size)
    away = Sheet { name: "Away {at}", class_name: spelling(class), answers: blanks }
    sheets.insert(Int(place) % (sheets.size + 1), away)
  }

  sheets
}

fn letters_of(given: [Answer]) -> Text { given.map(letter).join("") }

fn file_of(printed_keys: Str, sheets: [Sheet], subjects: [Text]) -> Text {
  subject_row = if subjects.is_empty() { "" } else { "Subject,,{subjects.join(",")}" }
  lines = sheets.map(sheet => "{sheet.name},{sheet.class_name}{cells(sheet.answers)}")
  "Name,Class{",Q".repeat(printed_keys.size)}\n{subject_row}\nKey,{cells(printed_keys)}\n{lines.join("\n")}"
}

// Cuts a file down to one subject's columns, and compares all that it gives with the whole file.
fn expect_like_own_file(marked: Marked, model: Model, sheets: [Sheet], question: Place) {
  columns = model.alike(question)
  own = read_exam(
    file_of(
      columns.map(at => model.piles[at][0].letters).join(""),
      sheets.map(sheet => Sheet {
        ..sheet,
        answers: columns.map(at => sheet.answers[at..at + 1]).join(""),
      }),
      [],
    )
  )
  rulings = columns.map(at => marked.rubric.rulings[at])
  alone = Marked(own, Rubric { rulings, scheme: marked.rubric.scheme })

  part = marked.only(marked.exam.subject_of(question))
  expect (part.exam.students, part.exam.absent) == (own.students, own.absent)
  expect compare(part, part, false) == compare(alone, alone, false)
  for at, column in columns {
    expect Analysis { ..analyze(marked, column), question: at, number: at + 1 }
      == analyze(alone, at)
    expect curves(marked, column) == curves(alone, at)
  }
}

// `subjects` are the cells of the Subject row, which is left out if there are none.
fn expect_agreement(
  keys: [Choice],
  sheets: List<Sheet>,
  subjects: [Text],
  steps: Steps,
  question: Place,
  answer: Answer,
) {
  printed_keys = letters_of(keys.map(key => Answer.chose(key)))
  text = file_of(printed_keys, sheets, subjects)

  var decided = Decisions {}, model = Model(printed_keys, sheets)
  if not subjects.is_empty() { model.set_subjects(subjects) }
  if model.questions().any(at => model.sitters_for(at).is_empty()) {
    expect read_exam(text) fails Unreadable { .. }
    return
  }

  exam = read_exam(text)
  expect exam.absent.map(absentee => (absentee.name, absentee.class_name))
    == model.absent.map(sheet => (sheet.name, sheet.class_name))

  for step in steps {
    (before, was) = (decided.mark(exam), copy model)
    take_step(step, edit decided, edit model)
    expect_ranks(before, decided.mark(exam), was, model)
  }

  marked = decided.mark(exam)
  expect_evidence(marked, model, question)
  expect_misses(marked, model, question, answer)
  expect_classes(marked, model, question, answer)
  expect_toppers(marked, model, question)
  if not subjects.is_empty() { expect_like_own_file(marked, model, sheets, question) }
}

test "from a file to its figures, the rules agree with a plain model" (
  keys: [Choice; 3],
  given: Sheets,
  absences: Absences,
  steps: Steps,
  question: Place,
  answer: Answer,
) {
  sheets = sheets_of(given.map(((class, sheet)) => (class, letters_of(sheet))), absences)
  expect_agreement(keys, sheets, [], steps, question % 3, answer)
}

// Runs of questions, each of which a student may skip, so that absence from a subject is common.
type Runs = List<(Class, [Answer; 2]?, [Answer; 2]?, [Answer; 2]?)> where 1 <= it.size <= 12

const subject_rows: List<Text> = [
  "Art,,Law,,art,", "Art,Law,,,Zoo,", "Law,,Art,,,", "Art,Law,ART,law,Art,Law", "Art,,,,,",
]

fn subject_cells(row: Int) -> List<Text> {
  subject_rows[row].split(',').list().map(cell => "{cell}")
}

test "and so they do with a Subject row" (
  keys: [Choice; 6],
  given: Runs,
  absences: Absences,
  row: u8,
  steps: Steps,
  question: Place,
  answer: Answer,
) {
  written = given.map(
    ((class, first, second, third)) => (
      class,
      [first, second, third].map(run => letters_of(run else [:blank, :blank])).join(""),
    )
  )
  subjects = subject_cells(Int(row) % subject_rows.size)
  expect_agreement(keys, sheets_of(written, absences), subjects, steps, question, answer)
}

// The exams above seldom have over ten students in a subject, so they'd seldom leave anyone out.
test "the toppers of a larger exam are the model's" (seed: u32, steps: Steps) {
  var rng = random.new(seed)
  var given: List<(Class, Text)> = [(:east, "ABCDAB")]
  for _ in 0..8 + rng.below(24) {
    var sheet = ""
    for _ in 0..3 {
      is_skipped = rng.below(4) == 0
      for _ in 0..2 {
        sheet.add(if is_skipped { "-" } else { letter(answers[rng.below(5)]) })
      }
    }

    given.push((Class.all[rng.below(Class.all.size)], sheet))
  }

  sheets = sheets_of(given, [])
  subjects = subject_cells(rng.below(subject_rows.size))
  exam = read_exam(file_of("ABCDAB", sheets, subjects))
  var decided = Decisions {}, model = Model("ABCDAB", sheets)
  model.set_subjects(subjects)
  for step in steps { take_step(step, edit decided, edit model) }
  for question in 0..6 { expect_toppers(decided.mark(exam), model, question) }
}
