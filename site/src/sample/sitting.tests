import ../rules/analysis { analyze }
import ../rules/decisions { Correction, Decisions }
import ../rules/marking { Choice, Ruling, Scheme }
import ../rules/verdict { Verdict, verdict_on }

test "every planted flaw is found, and no sound question is accused" {
  marked = Decisions { scheme: Scheme.all[each(0..3)] }.mark(made_up_exam())
  for question, item in paper.items() {
    expected: Verdict = match item.flaw {
      :miskeyed(truth) => :wrong_key(truth)
      :ambiguous(also_true) => :second_answer(also_true)
      :unanswerable => :confusing
      :untaught => :skipped
      else => if item.hardness < -3.0 { :too_easy } else { :sound }
    }

    expect (question, verdict_on(analyze(marked, question))) == (question, expected)
  }
}

test "whichever good question is miskeyed, and to whatever, the true answer is suggested" {
  exam = made_up_exam(seed: each(1, 2, 3, 4))
  printed = Decisions { scheme: Scheme.all[each(0..3)] }
  for question, item in paper.items() {
    if item.flaw is not :flawless | :trap(_, _) { continue }
    truth = item.question.printed_key
    for mistake in Choice.all.filter(choice => choice != truth) {
      miskey = Correction { question, ruling: Ruling { accepted: [mistake] } }
      found = verdict_on(analyze(printed.corrected(miskey).mark(exam), question))
      expect found == :wrong_key(truth) or found == :second_answer(truth)
    }
  }
}

test "no two students share a name" {
  expect Set.of(made_up_exam().students.map(student => student.name)).size == 600
}
