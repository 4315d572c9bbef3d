import test_tabs { BrowserTab, css }
import ./quiz { open_quiz }

with test_tabs

const subject_row = "Subject,,Physics,,,,Maths,"

// In Physics, Jai is tenth with 7 and Kiran is next with 6. Only Asha, Lata and Yash sat Maths.
const exam = """
  Name,Class,Q1,Q2,Q3,Q4,Q5,Q6
  {subject_row}
  Key,,A,B,C,D,A,B
  Zoya,West,C,B,C,D,,
  Asha,East,C,B,C,D,D,B
  Om,West,,,,,,
  Ravi,East,A,B,C,D,,
  Meena,West,C,B,C,D,,
  Dev,East,,B,C,D,,
  Isha,East,C,B,C,D,,
  Tara,West,A,B,C,D,,
  Neel,East,C,B,C,D,,
  Uma,West,C,B,C,D,,
  Jai,East,C,B,,D,,
  Kiran,West,D,B,C,A,,
  Lata,East,B,A,A,B,,A
  Yash,West,,,,,B,C
  """

const first_line = "Top 10: 7 chose C, 2 chose A, 1 left it blank."
const fifth_line = "Top 3: 1 chose B, 1 chose D, 1 left it blank."

fn turn_to(tab: BrowserTab, number: Int) { tab.click(css(".strip [aria-label^='Q{number}:']")) }

fn line(tab: BrowserTab) -> Text { tab.texts(css(".toppers")).join("\n") }

fn line_on(tab: BrowserTab, number: Int) -> Text {
  turn_to(tab, number)
  line(tab)
}

test "the line is the same on the whole paper, in its subject, and with no Subject row" {
  tab = open_quiz(text: exam)
  expected = [first_line, "Top 10: 10 chose B."]
  expect [line_on(tab, 1), line_on(tab, 2)] == expected
  tab.click(css(".subjects [aria-label^='Physics:']"))
  expect [line_on(tab, 1), line_on(tab, 2)] == expected

  other = open_quiz(text: exam.replace("{subject_row}\n", ""))
  expect other.count(css(".subjects")) == 0
  expect [line_on(other, 1), line_on(other, 2)] == expected
}

test "a change of marking brings in a student who's level with the tenth" {
  tab = open_quiz(text: exam)
  turn_to(tab, 1)
  tab.type("Marking", "+1 right, no penalty")
  expect line(tab) == "Top 11: 7 chose C, 2 chose A, 1 chose D, 1 left it blank."
}

test "the toppers follow a correction, a reload and an undo" {
  tab = open_quiz(text: exam)
  rekeyed = "Top 10: 6 chose C, 2 chose A, 1 chose D, 1 left it blank."
  turn_to(tab, 4)
  for button in ["Key A", "Apply"] { tab.click(button) }
  expect line_on(tab, 1) == rekeyed
  tab.reload()
  expect line_on(tab, 1) == rekeyed
  turn_to(tab, 4)
  tab.click("Undo")
  expect line_on(tab, 1) == first_line
}

test "a preview doesn't change the toppers, though applying it does" {
  tab = open_quiz(text: exam)
  turn_to(tab, 4)
  tab.click("Key A")
  expect line(tab) == "Top 10: 10 chose D."
  tab.click("Apply")
  expect line(tab) == "Top 10: 9 chose D, 1 chose A."
}

test "if fewer than ten sat a subject, they're all its toppers" {
  tab = open_quiz(text: exam)
  expect line_on(tab, 5) == fifth_line
  expect line_on(tab, 6) == "Top 3: 1 chose A, 1 chose B, 1 chose C."
}

test "a dropped question keeps its line" {
  tab = open_quiz(text: exam)
  turn_to(tab, 5)
  for button in ["Drop it", "Apply"] { tab.click(button) }
  expect tab.is_visible("Q5: Dropped")
  expect line(tab) == fifth_line
  expect line_on(tab, 1) == first_line
}
