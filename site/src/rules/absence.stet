// Adding absent students to a file changes nothing for anyone else.
import ./analysis { analyze, curves }
import ./decisions { Decisions }
import ./exam { Exam, have_same_answers }
import ./ranking { ranks }
import ./sheets/meaning { is_read_from, is_wholly_blank }
import ./sheets/rows { Row }
import ./verdict { verdict_on }

// Absent students can be added anywhere below the key, and the same answers are read.
pub proof fn absent_add_no_answers(one: Exam, one_rows: [Row], other: Exam, other_rows: [Row]) {
  require is_read_from(one, one_rows) and is_read_from(other, other_rows)
  require one_rows[1].cells == other_rows[1].cells
  require one_rows[2..].filter(row => not is_wholly_blank(row)).map(row => row.cells)
    == other_rows[2..].filter(row => not is_wholly_blank(row)).map(row => row.cells)
  claim have_same_answers(one, other)
}

// The same answers give the same figures, whoever is absent.
pub proof fn absent_change_no_figure(one: Exam, other: Exam, decided: Decisions, question: Size) {
  require have_same_answers(one, other) and question < one.questions.size
  require one.subjects == other.subjects
  require every at, asked in one.questions { asked.subject == other.subject_of(at) }

  spec first = decided.mark(one)
  spec second = decided.mark(other)
  claim first.totals == second.totals and ranks(first.totals) == ranks(second.totals)
  claim first.sittings == second.sittings
  claim curves(first, question) == curves(second, question)

  spec was = analyze(first, question)
  spec now = analyze(second, question)
  claim was.tally == now.tally
    and identical((was.separation, was.answers), (now.separation, now.answers))
  claim if analyze(first, question) returns before {
    if analyze(second, question) returns after { verdict_on(before) == verdict_on(after) }
  }

  prove first.rubric == second.rubric and first.totals == second.totals
  prove every subject in 0..first.sittings.size {
    first.sittings[subject] == second.sittings[subject]
  } by {
    filter_same(
      range_list(0, one.questions.size),
      at => one.subject_of(at) == subject,
      at => other.subject_of(at) == subject,
    )
    prove one.columns(subject) == other.columns(subject)

    filter_same(
      range_list(0, one.students.size),
      at => one.has_sat(one.students[at], subject),
      at => other.has_sat(other.students[at], subject),
    )
    prove one.sitters(subject) == other.sitters(subject)
  }

  prove first.answers_to(question) == second.answers_to(question)
  prove first.rest_scores(question) == second.rest_scores(question)
}
