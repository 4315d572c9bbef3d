import ../fixtures { exam_of }
import ./writer { write_exam }

const top = "Name,Class,Q1,Q2\nKey,,A,B\n"

fn complaint(text: Str) -> Text {
  _ = read_exam(text) catch e { return e.reason }
  ""
}

fn paper_of(questions: Size) -> Text {
  "N,C{",Q".repeat(questions)}\nKey,{",A".repeat(questions)}\nUma,{",B".repeat(questions)}"
}

test "sheets are read as a spreadsheet saves them" {
  exam =
    read_exam("\u{feff}Name,Class,1,2\r\nKEY,,a,B\r\n\"Rao, Uma\",, c ,\r\n,,,\r\nJai,East,-,D")
  expect exam.questions.map(question => question.printed_key) == [:a, :b]
  expect exam.students == [
    Student { place: 0, name: "Rao, Uma", class_name: "No class", answers: [:chose(:c), :blank] },
    Student { place: 1, name: "Jai", class_name: "East", answers: [:blank, :chose(:d)] },
  ]
}

test "a mistake is refused, and its line is named" {
  expect complaint(top) == "The file needs headings, a key and at least one student."
  expect complaint("{top}\nUma,East,A") == "Line 4: expected 4 cells, but found 3."
  expect complaint("{top}Uma,East,A,E") == "Line 3: question 2 should be A, B, C, D or empty."
  expect complaint("{top},East,A,B") == "Line 3: the student has no name."
  expect complaint("N,C,1\nKey,,\nUma,East,A") == "Line 2: question 1 has no key."
  expect complaint("N,C,1\nJai,,A\nUma,,A") == "Line 2: expected the key, in a row named Key."
  expect complaint("N;C;1\nKey;;A\nUma;;A").starts_with("Line 1: expected a name, a class")
  expect complaint("{top}\"Uma").starts_with("This isn't a CSV file")
}

test "a file with no column for the class is refused, and doesn't lose its first question" {
  expect complaint("Name,Q1,Q2\nKey,B,C\nUma,B,\nJai,A,C")
    == "Line 2: the key should start in the third column, since the second is for the class."
}

test "a second key is refused, and isn't ranked as a student" {
  expect complaint("{top}Uma,East,A,C\nKEY,,A,B\nJai,West,A,") == "Line 4: there's a key already."
}

test "a blank keeps its column, and a student who left everything blank is absent" {
  blank = each("", "-", " ", "\"\"", "\u{a0}", " - ")
  exam = read_exam("{top}Uma,,{blank},b\nJai,,a,{blank}\nKim,,{blank},{blank}")
  expect exam.students.map(student => student.answers)
    == [[:blank, :chose(:b)], [:chose(:a), :blank]]
  expect exam.absent == [Absentee { place: 2, name: "Kim", class_name: "No class" }]
}

test "a file in which everyone is absent is refused" {
  expect complaint("{top}Om,West,,-\nKim,East,,")
    == "Everyone in this file is absent, since no sheet has an answer."
}

test "an absent student's row is checked like any other, and can be the first to spell a class" {
  expect complaint("{top}Uma,East,A,B\n,East,,") == "Line 4: the student has no name."
  expect complaint("{top}Uma,East,A,B\nKey,,,") == "Line 4: there's a key already."
  expect complaint("{top}Uma,East,A,B\nOm,East") == "Line 4: expected 4 cells, but found 2."
  expect read_exam("{top}Om,EAST,,\nUma,East,A,B").students[0].class_name == "EAST"
}

test "a cell that's unclear is refused, and never taken for a blank or a letter" {
  cell = each("AB", "A-", "--", "0", "?", "N/A", "blank", "\"A,B\"", "\u{410}")
  expect complaint("{top}Uma,East,{cell},B") == "Line 3: question 1 should be A, B, C, D or empty."
}

test "classes that differ only in capitals are one, spelled as the file first has it" {
  spelled = ["eAST", "West", "East", "ÉCOLE", "", "WEST", "école", "Ecole", "East 2", " EAST "]
  exam = read_exam(top + spelled.map(class => "Uma,{class},A,B").join("\n"))
  expect exam.students.map(student => student.class_name)
    == ["eAST", "West", "eAST", "ÉCOLE", "No class", "West", "ÉCOLE", "Ecole", "East 2", "eAST"]
}

test "two rows with one name are two students, and a name keeps its capitals" {
  exam = read_exam("{top}Uma,East,A,B\nUma,East,A,B\nUMA,East,A,B")
  expect exam.students.map(student => student.name) == ["Uma", "Uma", "UMA"]
}

fn numbers_under(headings: Str) -> List<Int> {
  read_exam("N,C,{headings}\nKey,,A,B,C\nUma,,A,,").questions.map(question => question.number)
}

test "questions have their headings' numbers, in the file's order" {
  expect numbers_under("Q31,Q32,Q33") == [31, 32, 33]
  expect numbers_under("Q01,q10,2") == [1, 10, 2]
  expect numbers_under("999, Q1 ,0007") == [999, 1, 7]
}

test "one heading that has no number of its own makes them all count from 1" {
  odd = each(
    "7",
    "q07",
    "Optics",
    "",
    "Q",
    "0",
    "Q0",
    "1000",
    "+9",
    "-9",
    "Q 9",
    "Q9a",
    "QQ9",
    "Qq9",
    "9.0",
    "\u{96f}",
    "99999999999999999999999",
  )
  expect numbers_under("Q7,Q8,{odd}") == [1, 2, 3]
  expect numbers_under("Q7,{odd},Q33") == [1, 2, 3]
}

test "a refusal names a question by its number" {
  expect complaint("N,C,Q31,Q32\nKey,,A,\nUma,,A,B") == "Line 2: question 32 has no key."
  expect complaint("N,C,Q31,Q32\nKey,,?,A\nUma,,A,B")
    == "Line 2: question 31 should be A, B, C, D or empty."
  expect complaint("N,C,Q31,Q32\nKey,,A,B\nUma,,A,?")
    == "Line 3: question 32 should be A, B, C, D or empty."
}

test "a paper can have 300 questions, and no more" {
  expect read_exam(paper_of(300)).questions.size == 300
  expect complaint(paper_of(301)).starts_with("Line 1: expected a name, a class and 1 to 300")
}

test "what's written reads back" (sheets: List<(Answer, Answer)>) {
  plain = exam_of(["A-"])
  filled = sheets.filter(sheet => sheet != (:blank, :blank))
  others = List.filled_by(filled.size, at => Student {
    place: 1 + at,
    name: "Rao, Uma",
    class_name: "East",
    answers: [filled[at].0, filled[at].1],
  })

  exam = Exam {
    questions: plain.questions,
    students: plain.students + others,
    absent: List.filled_by(sheets.size - filled.size, at => Absentee {
      place: 1 + filled.size + at,
      name: "Om",
      class_name: "East",
    }),
  }

  expect read_exam(write_exam(exam)) == exam
}

test "no text makes the reader panic" (text: Text) {
  _ = complaint(text)
  _ = complaint(top + text)
  _ = complaint("{top}Subject,{text}\nUma,,A,B")
}

const heading_row = "Name,Class,Q1,Q2,Q3,Q4"
const key_row = "Key,,A,B,C,D"
const uma = "Uma,East,A,B,C,D"

test "a Subject row goes above or below the key, and changes nothing else that's read" {
  row = "{each("Subject", "SUBJECT", " subject ")},,Éco,,Maths,éCO"
  lines: List<Text> = if each(true, false) { [row, key_row] } else { [key_row, ",,", row] }
  exam = read_exam("{heading_row}\n{lines.join("\n")}\n{uma}\nOm,West,,,,\nJai,,,,A,")
  expect exam.subjects == ["Éco", "Maths"]
  expect exam.questions.map(question => question.subject) == [0, 0, 1, 0]
  expect (exam.sitters(0), exam.sitters(1)) == ([0], [0, 1])

  plain = read_exam("{heading_row}\n{key_row}\n{uma}\nOm,West,,,,\nJai,,,,A,")
  expect plain.subjects == []
  expect (exam.students, exam.absent) == (plain.students, plain.absent)
  expect exam.questions.map(question => Question { ..question, subject: 0 }) == plain.questions
}

test "an empty cell repeats the subject on its left, and not the newest one" {
  exam = read_exam("{heading_row}\nSubject,,Zoology,Art,zoology,\n{key_row}\n{uma}")
  expect exam.subjects == ["Zoology", "Art"]
  expect exam.questions.map(question => question.subject) == [0, 1, 0, 0]
  expect read_exam(write_exam(exam)) == exam
}

test "a Subject row that's elsewhere, or a second one, is refused by its line" {
  // These could pass for a student's answers.
  row = "Subject,,A,,B,"
  misplaced = "the Subject row goes after the headings, just above or just below the key."
  second = "there's a Subject row already."
  for (lines, reason) in [
    ("{row}\n{heading_row}\n{key_row}\n{uma}", "Line 1: {misplaced}"),
    ("{row}\n{key_row}\n{uma}", "Line 1: {misplaced}"),
    ("{heading_row}\n{uma}\n{row}\n{key_row}", "Line 3: {misplaced}"),
    ("{heading_row}\n{key_row}\n{uma}\n\n{row}", "Line 5: {misplaced}"),
    ("{heading_row}\n{row}\n{row}\n{key_row}\n{uma}", "Line 3: {second}"),
    ("{heading_row}\n{row}\n{key_row}\n{row}\n{uma}", "Line 4: {second}"),
    ("{heading_row}\n{key_row}\n{row}\n{uma}\n{row}", "Line 5: {second}"),
  ] {
    expect complaint(lines) == reason
  }
}

test "a Subject row with anything in the class column is refused, even if it has other faults" {
  row = "Subject,{each("Art,Art,Law,Law,", "Art,Art,Law,Law", "Art,,Art,,", "Class,Art,,,", "-,Art,,,")}"
  reason = "the subjects start in the third column, since the second is for the class."
  expect complaint("{heading_row}\n{row}\n{key_row}\n{uma}") == "Line 2: {reason}"
  expect complaint("{heading_row}\n{key_row}\n\n{row}\n{uma}") == "Line 4: {reason}"
}

test "a Subject row's class cell is empty if it only has spaces" {
  expect read_exam("{heading_row}\nSubject, ,Art,,,\n{key_row}\n{uma}").subjects == ["Art"]
}

test "headings that start with the word Subject are still headings" {
  expect read_exam("Subject,Class,Q7\nKey,,A\nUma,East,A")
    == read_exam("N,C,Q7\nKey,,A\nUma,East,A")
}

test "a file with a Subject row is checked like any other, and so is that row" {
  for (lines, reason) in [
    ("Subject,,,Art\nKey,,A,B\nUma,,A,B", "Line 2: question 31 has no subject."),
    ("Key,,A,B\nSubject,,Art\nUma,,A,B", "Line 3: expected 4 cells, but found 3."),
    ("Subject,,Art,\nJai,,A,B\nUma,,A,B", "Line 3: expected the key, in a row named Key."),
    ("Subject,,Art,\nKey,,A,B\nKey,,A,B", "Line 4: there's a key already."),
    ("Subject,,Art,\nKey,,A,B", "The file needs headings, a key and at least one student."),
    ("Subject,,Art,Law\nKey,,A,B\nUma,,A,-\nOm,,,", "Nobody answered a question in Law."),
  ] {
    expect complaint("N,C,Q31,Q32\n{lines}") == reason
  }
}

test "a paper can have ten subjects, and no more" {
  row = "\nSubject,,a,b,c,d,e,f,g,h,i,j"
  expect read_exam(paper_of(11).replace("\nKey", "{row},A\nKey")).subjects.size == 10
  expect complaint(paper_of(11).replace("\nKey", "{row},k\nKey"))
    == "Line 2: expected at most 10 subjects, but found 11."
}
