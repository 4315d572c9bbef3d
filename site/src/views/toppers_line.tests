import test_tabs { BrowserTab, css, open_tab }
import ./exams { without_subjects }
import ./helpers {
  choose_subject, drop_sheets, open_file, open_groups, open_question, open_quiz, open_sheets,
  table_rows,
}

with test_tabs

// On questions 2 to 4, Jai is tenth with 8 and Kiran is next with 7. Only Asha, Lata and Yash sat
// Maths.
const exam = """
  Name,Class,Q1,Q2,Q3,Q4,Q5,Q6
  Subject,,Physics,,,,Maths,
  Key,,A,B,C,D,A,B
  Zoya,West,C,B,C,D,,
  Asha,East,C,B,C,D,D,B
  Om,West,,,,,,
  Ravi,East,A,B,C,D,,
  Meena,West,C,B,C,D,,
  Dev,East,,B,C,D,,
  Isha,East,C,B,C,D,,
  Tara,West,A,B,C,D,,
  Neel,East,C,B,C,D,,
  Uma,West,C,B,C,D,,
  Jai,East,C,B,,D,,
  Kiran,West,D,B,C,A,,
  Lata,East,B,A,A,B,,A
  Yash,West,,,,,B,C
  """

const first_line = "Top 10: 7 chose C, 2 chose A, 1 left it blank."

const first_list: List<Text> = [
  "Asha | East | C", "Dev | East | Blank", "Isha | East | C", "Jai | East | C", "Meena | West | C",
  "Neel | East | C", "Ravi | East | A", "Tara | West | A", "Uma | West | C", "Zoya | West | C",
]

const fifth_line = "Top 3: 1 chose B, 1 chose D, 1 left it blank."

fn line(tab: BrowserTab) -> Text { tab.texts(css(".toppers summary")).join("\n") }

fn line_on(tab: BrowserTab, number: Int) -> Text {
  open_question(tab, number)
  line(tab)
}

fn open_list(tab: BrowserTab) -> List<Text> {
  tab.click(css(".toppers summary"))
  table_rows(tab)
}

test "the line is the same on the whole paper, in its subject, and with no Subject row" {
  tab = open_file(exam)
  expected = [first_line, "Top 10: 10 chose B."]
  expect [line_on(tab, 1), line_on(tab, 2)] == expected
  choose_subject(tab, "Physics")
  expect [line_on(tab, 1), line_on(tab, 2)] == expected

  other = open_file(without_subjects(exam))
  expect other.count(css(".subjects")) == 0
  expect [line_on(other, 1), line_on(other, 2)] == expected
}

test "opening the line lists the toppers by name, with their classes and answers" {
  tab = open_file(exam)
  open_question(tab, 1)
  expect open_list(tab) == first_list
  expect tab.texts(css(".toppers thead th")) == ["Student", "Class", "Answer"]
  tab.click(css(".toppers summary"))
  expect not tab.is_visible("Asha")
  tab.press_in(css(".toppers summary"), "enter")
  expect tab.is_visible("Asha")
}

test "the list starts closed, for each question and each exam" {
  tab = open_file(exam)
  expect not tab.is_visible("Asha")
  for number in [1, 2, 5] {
    expect not open_list(tab).is_empty() and tab.is_visible("Asha")
    open_question(tab, number)
    expect not tab.is_visible("Asha")
  }

  // Both of these open on question 1.
  for name in ["Amy", "Bo"] {
    drop_sheets(tab, "Name,Class,Q1\nKey,,A\n{name},East,A")
    expect not tab.is_visible(name)
    expect open_list(tab) == ["{name} | East | A"] and tab.is_visible(name)
  }
}

test "a change of marking brings in a student who's level with the tenth" {
  tab = open_file(exam)
  open_question(tab, 1)
  expect open_list(tab) == first_list
  tab.type("Marking", "+1 right, no penalty")
  expect line(tab) == "Top 11: 7 chose C, 2 chose A, 1 chose D, 1 left it blank."
  expect table_rows(tab) == first_list[..4] + ["Kiran | West | D"] + first_list[4..]
}

test "the toppers follow a correction, a reload and an undo" {
  tab = open_file(exam)
  rekeyed = "Top 10: 6 chose C, 2 chose A, 1 chose D, 1 left it blank."
  with_kiran = first_list.map(row => row.replace("Jai | East | C", "Kiran | West | D"))
  open_question(tab, 4)
  for button in ["Key A", "Apply"] { tab.click(button) }
  expect line_on(tab, 1) == rekeyed and open_list(tab) == with_kiran
  tab.reload()
  expect line_on(tab, 1) == rekeyed and open_list(tab) == with_kiran
  open_question(tab, 4)
  tab.click("Undo")
  expect line_on(tab, 1) == first_line and open_list(tab) == first_list
}

test "neither previewing a correction nor applying it changes that question's toppers" {
  tab = open_file(exam)
  open_question(tab, 4)
  for target in [css(".toppers summary"), "Key A", "Apply"] {
    tab.click(target)
    expect line(tab) == "Top 10: 9 chose D, 1 chose A."
      and tab.has_text(css(".toppers table"), "Kiran")
  }
}

test "a note says what the toppers go by, even while their list is closed" {
  tab = open_file(exam)
  for (number, subject) in [(1, "Physics"), (5, "Maths")] {
    open_question(tab, number)
    expect tab.is_visible("Toppers go by the rest of {subject}, leaving this question out.")
  }

  expect open_quiz().is_visible("Toppers go by the rest of the paper, leaving this question out.")
}

test "the made-up exam's question 18 has the same toppers however it's corrected" {
  tab = open_tab("/")
  split = "Top 24: 12 chose A, 12 chose D."
  expect line_on(tab, 18) == split
  listed = open_list(tab)
  expect listed.size == 24
  for button in [each("Key D", "Also accept D", "Drop it"), "Apply"] { tab.click(button) }
  expect line(tab) == split
  expect tab.texts(css(".toppers tbody tr > *")).join(" | ") == listed.join(" | ")
}

test "the made-up exam's toppers are against both of its wrong keys" {
  tab = open_tab("/")
  expect line_on(tab, 7) == "Top 20: 19 chose C, 1 chose A."
  expect line_on(tab, 29) == "Top 30: 22 chose D, 4 chose B, 3 chose C, 1 left it blank."
}

test "a wrong key doesn't pick its own toppers, though another question's key does" {
  tab = open_groups("BA", [(50, "AA"), (10, "BA"), (10, "BC"), (15, "CC"), (15, "DC")])
  expect line_on(tab, 1) == "Top 60: 50 chose A, 10 chose B."
  open_question(tab, 2)
  for button in ["Key C", "Apply"] { tab.click(button) }
  expect line_on(tab, 1) == "Top 40: 15 chose C, 15 chose D, 10 chose B."
}

test "on a paper of one question, everyone is a topper" {
  expect line(open_groups("A", [(10, "A"), (2, "B")])) == "Top 12: 10 chose A, 2 chose B."
}

test "if fewer than ten sat a subject, they're all its toppers" {
  tab = open_file(exam)
  expect line_on(tab, 5) == fifth_line
  expect open_list(tab) == ["Asha | East | D", "Lata | East | Blank", "Yash | West | B"]
  expect line_on(tab, 6) == "Top 3: 1 chose A, 1 chose B, 1 chose C."
}

test "a dropped question keeps its line" {
  tab = open_file(exam)
  open_question(tab, 5)
  for button in ["Drop it", "Apply"] { tab.click(button) }
  expect tab.is_visible("Q5: Dropped")
  expect line(tab) == fifth_line
  expect line_on(tab, 1) == first_line
}

test "a large tie is counted in full, and listed in pages" {
  tab = open_sheets(List<Str>.filled(51, "A"))
  expect line(tab) == "Top 51: 51 chose A."
  expect open_list(tab) == List.filled_by(50, at => "S{at} | East | A")
  tab.click("Next page")
  expect table_rows(tab) == ["S50 | East | A"]
}

test "every topper can still be reached when a paged list gets shorter" {
  // With no penalty, all sixty are level.
  tab = open_sheets(List<Str>.filled_by(60, at => if at < 30 { "A-" } else { "AB" }))
  tab.type("Marking", "+1 right, no penalty")
  open_question(tab, 1)
  expect open_list(tab).size == 50
  tab.type("Rows per page", "25")
  for _ in 0..2 { tab.click("Next page") }
  tab.type("Marking", "+4 right, −1 wrong")
  expect table_rows(tab) == List.filled_by(5, at => "S{25 + at} | East | A")
  tab.click("Previous page")
  expect table_rows(tab) == List.filled_by(25, at => "S{at} | East | A")
}

test "the line and its list fit on a phone, even with a long name and class" {
  tab = open_file(exam.replace("Uma,West", "{"Uma".repeat(20)},{"West".repeat(10)}"))
  tab.resize(320, 700)
  tab.type("Marking", "+1 right, no penalty")
  open_question(tab, 1)
  expect open_list(tab).size == 11
  for part in ["html", ".toppers summary", ".top-list"] {
    expect not tab.overflows_horizontally(css(part))
  }
}
