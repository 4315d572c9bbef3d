import ../rules/analysis { analyze }
import ../rules/decisions { Decisions }
import ../rules/marking { Scheme }
import ../rules/verdict { Verdict, verdict_on }

test "every planted flaw is found, and no sound question is accused" {
  marked = Decisions { scheme: Scheme.all[each(0..3)] }.mark(made_up_exam())
  for question, item in paper.items() {
    expected: Verdict = match item.flaw {
      :miskeyed(truth) => :wrong_key(truth)
      :ambiguous(also_true) => :second_answer(also_true)
      :unanswerable => :confusing
      :untaught => :skipped
      else => if item.hardness < -3.0 { :too_easy } else { :sound }
    }

    expect (question, verdict_on(analyze(marked, question))) == (question, expected)
  }
}

test "no two students share a name" {
  expect Set.of(made_up_exam().students.map(student => student.name)).size == 600
}
