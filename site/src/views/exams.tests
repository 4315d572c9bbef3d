// Exams that are small enough to mark by hand, for the page tests.

// Question 1 of the quiz should be keyed C.
//
// At +4 and −1, the marks for questions 2 to 4 are 12, 8, 7, 4, 3, 2, 0, −1, −2 and −3, so for
// question 1 each pair of rows is a fifth. The totals are 11, 7, 6, 3, 3, 1, 4, −2, 2 and −4.
pub const quiz = """
  Name,Class,Q1,Q2,Q3,Q4
  Key,,A,B,C,D
  Ada,East,C,B,C,D
  Ben,East,C,B,C,-
  Cy,West,C,B,C,A
  Dee,East,C,B,-,-
  Eli,West,-,B,A,-
  Fay,West,B,B,A,A
  Gus,West,A,-,-,-
  Hal,East,B,-,A,-
  Ivy,West,A,A,-,B
  Jo,West,B,C,A,A
  """

// This one has an absent student, its own question numbers, and a class that's spelled three ways.
pub const untidy = """
  Name,Class,Q31,Q32,Q33
  Key,,A,B,C
  Asha,East,A,B,C
  Om,West,,-,
  Ravi,east,B,B,D
  Meena,EAST,B,C,D
  Zoya,West,A,,
  """

pub const subject_row = "Subject,,Physics,,Maths,,PHYSICS,Maths"

// Om sat neither subject, Ravi and Isha only Physics, and Dev only Maths.
pub const two_subjects = """
  Name,Class,Q1,Q2,Q3,Q4,Q5,Q6
  {subject_row}
  Key,,A,B,C,D,A,B
  Asha,East,A,B,C,A,A,A
  Om,West,,,,,,
  Ravi,East,A,B,,,A,
  Meena,West,B,C,C,D,B,B
  Zoya,West,B,B,C,D,,A
  Dev,East,,,A,A,,
  Isha,East,B,C,,,C,
  """

// The totals are 7, 12, 3 and −3, and Om is absent.
pub const five_students = """
  Name,Class,Q1,Q2,Q3
  Key,,A,B,C
  Ravi,East,B,B,C
  Om,West,,,
  Asha,East,A,B,C
  Zoë,West,C,B,
  Meena,West,B,A,D
  """

pub fn without_subjects(file: Str) -> Text {
  file.lines().filter(line => not line.starts_with("Subject,")).join("\n")
}
