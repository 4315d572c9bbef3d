// What a file's rows mean, for the reader's claims and the proofs that build on them. None of this
// runs, and it's kept apart from the reader so that one slip can't change both.
import unicode
import ../exam { Absentee, Exam, Student }
import ../marking { Answer, Choice }
import ./numbering { question_numbers }
import ./rows { Row, first_answer }

// The only ways to write each answer in a cell.
pub spec fn spells_answer(cell: Str, answer: Answer) -> Bool {
  match answer {
    :blank => cell == "" or cell == "-"
    :chose(:a) => cell == "A" or cell == "a"
    :chose(:b) => cell == "B" or cell == "b"
    :chose(:c) => cell == "C" or cell == "c"
    :chose(:d) => cell == "D" or cell == "d"
  }
}

pub spec fn spells_a_choice(cell: Str) -> Bool {
  any choice: Choice { spells_answer(cell, :chose(choice)) }
}

// Says that the cells after a row's name and class are just these answers.
pub spec fn spells_answers(row: Row, answers: [Answer]) -> Bool {
  row.cells.size == first_answer + answers.size
    and every at, answer in answers { spells_answer(row.cells[first_answer + at], answer) }
}

pub spec fn is_wholly_blank(row: Row) -> Bool {
  every at, cell in row.cells { at < first_answer or spells_answer(cell, :blank) }
}

pub spec fn starts_with_name(row: Row, name: Str) -> Bool {
  row.cells.size > 0 and row.cells[0] == name
}

pub spec fn are_students_of(rows: [Row], students: [Student]) -> Bool {
  rows.size == students.size and every at, student in students {
    spells_answers(rows[at], student.answers) and starts_with_name(rows[at], student.name)
  }
}

pub spec fn are_absentees_of(rows: [Row], absent: [Absentee]) -> Bool {
  rows.size == absent.size
    and every at, absentee in absent { starts_with_name(rows[at], absentee.name) }
}

// Says that the key and each student's answers are those in their own row, cell for cell, and that
// the absent are just those whose rows have no answer. Both lists keep the file's order.
pub spec fn is_read_from(exam: Exam, rows: [Row]) -> Bool {
  rows.size >= 2
    and spells_answers(rows[1], exam.questions.map(question => Answer.chose(question.printed_key)))
    and are_students_of(rows[2..].filter(row => not is_wholly_blank(row)), exam.students)
    and are_absentees_of(rows[2..].filter(row => is_wholly_blank(row)), exam.absent)
}

// Says too that no question that has a key goes unmarked, that no key is ranked, and that each
// question has the number of its own column.
pub spec fn is_read_in_full_from(exam: Exam, rows: [Row]) -> Bool {
  is_read_from(exam, rows)
    and rows[1].cells.count(spells_a_choice) == exam.questions.size
    and exam.students.all(student => student.name.lower_ascii() != "key")
    and exam.absent.all(absentee => absentee.name.lower_ascii() != "key")
    and rows[0].cells.size >= first_answer
    and exam.questions.map(question => question.number)
      == question_numbers(rows[0].cells[first_answer..])
}

pub spec fn without_subject_row(rows: [Row]) -> [Row] {
  if rows.is_empty() { return rows }
  rows[..1] + rows[1..].filter(row => not row.is_subject_row())
}

// Says that each filled cell from this one on is the subject of the question in its own column.
pub spec fn has_subjects_named_in(exam: Exam, row: Row, from: Int) -> Bool {
  every at, cell in row.cells {
    at < from
      or cell.is_empty()
      or (0 <= at - first_answer < exam.questions.size
        and exam.subject_name(at - first_answer) is some(name)
        and unicode.fold_simple(name) == unicode.fold_simple(cell))
  }
}

pub spec fn first_spelling(names: [Text], folded: Str) -> Text? {
  names.first_where(name => unicode.fold_simple(name) == folded)
}
