import test_tabs { css, open_tab }
import ./exams { five_students, quiz, untidy }
import ./helpers { drop_sheets, open_corrected_quiz, open_file, open_quiz, table_rows }

with test_tabs

test "opened sheets outlast a reload, until the made-up exam is asked for" {
  tab = open_quiz()
  tab.reload()
  expect tab.texts(css(".exam-summary"))
    == ["quiz.csv · 10 students · 4 questions · 2 to look into"]
  tab.click("Open sheets")
  tab.click("Use the made-up exam")
  expect tab.is_visible("Question 29 · Mathematics")
}

test "the example file has the made-up exam's subjects, and its five flags" {
  tab = open_tab("/")
  for button in ["Open sheets", "Download an example", "Close"] { tab.click(button) }
  drop_sheets(tab, tab.downloads()[0].body.utf8_lossy())
  expect tab.has_text(css(".exam-summary"), "quiz.csv · 600 students")
  expect tab.texts(css(".subjects button"))
    == ["Whole paper 5", "Physics 2", "Chemistry 2", "Mathematics 1"]
}

test "the five lines that the dialog shows open as a file" {
  tab = open_tab("/")
  tab.click("Open sheets")
  expect example.lines().size == 5
  expect tab.texts(css("dialog pre")) == [example.lines().join(" ")]
  tab.click("Close")
  drop_sheets(tab, example)
  tab.click("Rank list")
  expect tab.texts(css("thead th"))[9..] == ["Physics", "Maths"]
  expect table_rows(tab) == [
    "Jai Sen | Euler | 1 | 1 | – | 12 | 3 | 0 | 0 | 8 | 4",
    "Uma Rao | Curie | 2 | 2 | – | 3 | 1 | 1 | 1 | 4 | −1",
  ]
}

test "corrections are only discarded for another exam after a yes" {
  tab = open_corrected_quiz()
  if each(true, false) {
    drop_sheets(tab, quiz)
  } else {
    for button in ["Open sheets", "Use the made-up exam"] { tab.click(button) }
  }

  expect tab.count(css(".log li")) == 2
  tab.click("Keep them")
  tab.click("Close")
  tab.reload()
  tab.click("Rank list")
  expect tab.texts(css(".log small")) == ["Rekey to C", "Drop the question"]
}

test "a bad file is refused, and the exam that was open stays" {
  tab = open_quiz()
  drop_sheets(tab, "Name,Class,Q1\nKey,,A\nAda,East,X")
  expect tab.is_visible("Line 3: question 1 should be A, B, C, D or empty.")
  tab.click("Close")
  drop_sheets(tab, "x".repeat(2_000_001))
  expect tab.is_visible("That file is over 2 MB.")
  tab.click("Close")
  expect tab.has_text(css(".exam-summary"), "10 students")
}

test "a file that was saved as Latin-1 is refused, and the exam that was open stays" {
  tab = open_file(five_students)
  before = tab.screen()
  drop_sheets(tab, five_students.bytes.replace("ë", [235]))
  expect tab.texts(css("dialog .danger")) == ["That isn't UTF-8 text. Save it as CSV UTF-8."]
  tab.click("Close")
  expect tab.screen() == before
}

test "a refused file leaves the open exam with its corrections" {
  tab = open_quiz()
  for button in ["Key C", "Apply", "Rank list"] { tab.click(button) }
  before = tab.screen()
  for (text, reason) in [
    (untidy.replace("east,B,B", "east,B,?"), "Line 5: question 32 should be A, B, C, D or empty."),
    (
      "Name,Class,Q31,Q32,Q33\nKey,,A,B,C\nOm,West,,-,",
      "Everyone in this file is absent, since no sheet has an answer.",
    ),
  ] {
    drop_sheets(tab, text)
    expect tab.texts(css("dialog .danger")) == [reason]
    tab.click("Close")
    expect tab.screen() == before
  }

  tab.reload()
  tab.click("Rank list")
  expect tab.screen() == before
}
