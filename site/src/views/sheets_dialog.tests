import test_tabs { css, open_tab, role }
import ./exams { five_students, quiz, untidy }
import ./helpers {
  drop_sheets, open_corrected_quiz, open_file, open_question, open_quiz, table_rows,
}

with test_tabs

test "opened sheets outlast a reload, until the made-up exam is asked for" {
  tab = open_quiz()
  tab.reload()
  expect tab.texts(css(".exam-summary"))
    == ["quiz.csv · 10 students · 4 questions · 2 to look into"]
  tab.click("Open sheets")
  tab.click("Use the made-up exam")
  expect tab.is_visible("Question 29 · Mathematics")
}

test "the example file has the made-up exam's subjects, and its five flags" {
  tab = open_tab("/")
  for button in ["Open sheets", "Download an example", "Close"] { tab.click(button) }
  drop_sheets(tab, tab.downloads()[0].body.utf8_lossy())
  expect tab.has_text(css(".exam-summary"), "quiz.csv · 600 students")
  expect tab.texts(css(".subjects button"))
    == ["Whole paper 5", "Physics 2", "Chemistry 2", "Mathematics 1"]
}

test "the five lines that the dialog shows open as a file" {
  tab = open_tab("/")
  tab.click("Open sheets")
  expect example.lines().size == 5
  expect tab.texts(css("dialog pre")) == [example.lines().join(" ")]
  tab.click("Close")
  drop_sheets(tab, example)
  tab.click("Rank list")
  expect tab.texts(css("thead th"))[9..] == ["Physics", "Maths"]
  expect table_rows(tab) == [
    "Jai Sen | Euler | 1 | 1 | – | 12 | 3 | 0 | 0 | 8 | 4",
    "Uma Rao | Curie | 2 | 2 | – | 3 | 1 | 1 | 1 | 4 | −1",
  ]
}

test "corrections are only discarded for another exam after a yes" {
  tab = open_corrected_quiz()
  if each(true, false) {
    drop_sheets(tab, quiz)
  } else {
    for button in ["Open sheets", "Use the made-up exam"] { tab.click(button) }
  }

  expect tab.count(css(".log li")) == 2
  tab.click("Keep them")
  tab.click("Close")
  tab.reload()
  tab.click("Rank list")
  expect tab.texts(css(".log small")) == ["Rekey to C", "Drop the question"]
}

test "a bad file is refused, and the exam that was open stays" {
  tab = open_quiz()
  drop_sheets(tab, "Name,Class,Q1\nKey,,A\nAda,East,X")
  expect tab.is_visible("Line 3: question 1 should be A, B, C, D or empty.")
  tab.click("Close")
  drop_sheets(tab, "x".repeat(2_000_001))
  expect tab.is_visible("That file is over 2 MB.")
  tab.click("Close")
  expect tab.has_text(css(".exam-summary"), "10 students")
}

test "a file that was saved as Latin-1 is refused, and the exam that was open stays" {
  tab = open_file(five_students)
  before = tab.screen()
  drop_sheets(tab, five_students.bytes.replace("ë", [235]))
  expect tab.texts(css("dialog .danger")) == ["That isn't UTF-8 text. Save it as CSV UTF-8."]
  tab.click("Close")
  expect tab.screen() == before
}

test "an absent student is counted at the top, and in no question's figures or classes" {
  tab = open_file(untidy)
  expect tab.has_text(css(".exam-summary"), "quiz.csv · 4 students · 1 absent · 3 questions · ")
  expect tab.texts(css(".strip button")) == ["31", "32", "33"]
  open_question(tab, 31)
  expect tab.texts(css(".option .count")) == ["2", "2", "0", "0", "0"]
  tab.click(css(".option.answer-blank"))
  expect tab.is_visible("Nobody left it blank")
  tab.click(css(".option.answer-b"))
  expect tab.texts(css(".classes .title")) == ["East", "West"]
  expect tab.texts(css(".classes .entry .note")) == ["2 of 3", "0 of 1"]
}

test "a refused file leaves the open exam with its corrections" {
  tab = open_quiz()
  for button in ["Key C", "Apply", "Rank list"] { tab.click(button) }
  before = tab.screen()
  for (text, reason) in [
    (untidy.replace("east,B,B", "east,B,?"), "Line 5: question 32 should be A, B, C, D or empty."),
    (
      "Name,Class,Q31,Q32,Q33\nKey,,A,B,C\nOm,West,,-,",
      "Everyone in this file is absent, since no sheet has an answer.",
    ),
  ] {
    drop_sheets(tab, text)
    expect tab.texts(css("dialog .danger")) == [reason]
    tab.click("Close")
    expect tab.screen() == before
  }

  tab.reload()
  tab.click("Rank list")
  expect tab.screen() == before
}

test "a Subject row that starts one column early is refused, and opens once it's moved along" {
  early = """
    Name,Class,Q1,Q2,Q3,Q4
    Subject,Physics,Physics,Maths,Maths,
    Key,,A,B,C,D
    Asha,East,A,B,C,D
    Ravi,East,A,B,A,A
    """
  tab = open_quiz()
  before = tab.screen()
  drop_sheets(tab, early)
  expect tab.texts(css("dialog .danger"))
    == ["Line 2: the subjects start in the third column, since the second is for the class."]
  tab.click("Close")
  expect tab.screen() == before

  drop_sheets(tab, early.replace("Physics,Physics,Maths,Maths,", ",Physics,Physics,Maths,Maths"))
  for button in ["Rank list", "Ravi"] { tab.click(button) }
  expect tab.texts(css("dialog dl div > *")) == ["Physics", "8", "Rank 1", "Maths", "−2", "Rank 2"]
}

test "every part of the page calls a question by its heading's number" {
  tab = open_file(quiz.replace("Q1,Q2,Q3,Q4", "Q40,q7,999,Q01"))
  expect tab.texts(css(".strip button")) == ["40", "7", "999", "1"]
  expect tab.texts(css(".dot")) == ["40 Wrong key?", "7 Two answers?", "999", "1"]
  expect tab.attribute("Question 999", "data-tip") == "Q999: 30% right, separation 0.50"
  tab.click("Q40: Wrong key?")
  expect tab.texts(css("#question h2, #correction h2")) == ["Question 40", "Correct question 40"]
  tab.click(css(".option.answer-b"))
  expect tab.texts(css(".misses .title")) == ["Q999", "Q7", "Q1"]

  for button in ["Key C", "Apply", "Rank list", "Ivy"] { tab.click(button) }
  expect tab.texts(css("dialog .position")) == ["40", "7", "999", "1"]
  tab.press("escape")
  expect tab.texts(css(".log .link")) == ["Question 40"] and tab.is_visible("Undo Question 40")
}

test "a tab that's on a late question follows another to a shorter paper" {
  first = open_tab("/")
  _ = open_quiz()
  expect first.texts(css("#question h2")) == ["Question 1"]
}

test "one student and one question leave nothing to plot, and the page says so" {
  tab = open_file("Name,Class,Q1\nKey,,A\nAda,East,B")
  expect tab.count(css(".dot")) == 0
  expect tab.is_visible("Not plotted: 1 question with no spread of marks to compare.")
  expect tab.texts(css(".verdict b")) == ["Wrong key?"]
  drop_sheets(tab, "Name,Class,Q1\nKey,,A\nAda,East,B\nBen,East,C")
  expect tab.texts(css(".verdict b")) == ["Nobody right"]
  drop_sheets(tab, "Name,Class,Q1\nKey,,A\nAda,East,A\nBen,East,C")
  expect tab.texts(css(".verdict b")) == ["Can't be judged"]
}

test "saved work that can't be read gives way to the made-up exam, and the page says so" {
  damaged = each(
    `{"sheets":{"name":"x.csv","text":"x"}}`,
    `{"sheets":{"name":"x.csv","text":"N,C,1\nKey,,A\nOm,West,"}}`,
    `{"decided":{"corrections":[{"question":0,"ruling":{"accepted":[]}}]}}`,
    `{"decided":{"scheme":"five_minus_two"}}`,
    `{"decided":`,
  )
  tab = open_tab("/")
  tab.store(:unsent, "questions-that-misfire", damaged)
  tab.reload()
  expect tab.has_text(css(".exam-summary"), "600 students")
  expect tab.texts(role(:alert))
    == ["The work that was saved in this browser can't be read, so this is the made-up exam."]
  drop_sheets(tab, quiz)
  expect tab.texts(role(:alert)) == []
}
