import ./rows { Unreadable }

test "a Subject row's class cell is passed over, even under headings that start with that word" {
  lines = each("Subject,X,Art,Law\nKey,,A,B", "Key,,A,B\nSubject,X,Art,Law")
  exam = read_saved_exam("Subject,Class,Q1,Q2\n{lines}\nUma,East,A,B")
  expect exam.subjects == ["Art", "Law"]
  expect exam.students.map(student => (student.name, student.class_name)) == [("Uma", "East")]
}

test "a student named Subject keeps their class" {
  exam = read_saved_exam("N,C,1\nKey,,A\nUma,East,B\nSubject,West,A")
  expect exam.students.map(student => student.class_name) == ["East", "West"]
}

test "what no version could read is still refused" {
  expect read_saved_exam(each("", "N,C,1\nSubject\nKey,,A\nUma,,A")) fails Unreadable { .. }
}
