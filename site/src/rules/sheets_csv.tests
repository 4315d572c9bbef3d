import ./fixtures { exam_of }

const top = "Name,Class,Q1,Q2\nKey,,A,B\n"

fn complaint(text: Str) -> Text {
  _ = read_exam(text) catch e { return e.reason }
  ""
}

test "sheets are read as a spreadsheet saves them" {
  exam =
    read_exam("\u{feff}Name,Class,1,2\r\nKEY,,a,B\r\n\"Rao, Uma\",, c ,\r\n,,,\r\nJai,East,-,D")
  expect exam.questions.map(question => question.printed_key) == [:a, :b]
  expect exam.students == [
    Student { name: "Rao, Uma", class_name: "No class", answers: [:chose(:c), :blank] },
    Student { name: "Jai", class_name: "East", answers: [:blank, :chose(:d)] },
  ]
}

test "a mistake is refused, and its line is named" {
  expect complaint(top) == "The file needs headings, a key and at least one student."
  expect complaint("{top}\nUma,East,A") == "Line 4: expected 4 cells, but found 3."
  expect complaint("{top}Uma,East,A,E") == "Line 3: question 2 should be A, B, C, D or empty."
  expect complaint("{top},East,A,B") == "Line 3: the student has no name."
  expect complaint("N,C,1\nKey,,\nUma,East,A") == "Line 2: question 1 has no key."
  expect complaint("N,C,1\nJai,,A\nUma,,A") == "Line 2: expected the key, in a row named Key."
  expect complaint("N;C;1\nKey;;A\nUma;;A").starts_with("Line 1: expected a name, a class")
  expect complaint("{top}\"Uma").starts_with("This isn't a CSV file")
}

test "what's written reads back" (sheets: List<(Answer, Answer)>) {
  plain = exam_of(["A-"])
  others = sheets.map(((one, two)) => Student {
    name: "Rao, Uma",
    class_name: "East",
    answers: [one, two],
  })

  exam = Exam { questions: plain.questions, students: plain.students + others }
  expect read_exam(write_exam(exam)) == exam
}

test "no text makes the reader panic" (text: Text) {
  _ = complaint(text)
  _ = complaint(top + text)
}
