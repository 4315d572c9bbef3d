// Students who were absent from the whole paper, as the page shows them.
import test_tabs { css }
import ./exams { untidy }
import ./helpers {
  download_names, download_rows, listed_names, open_file, open_question, table_rows,
}

with test_tabs

test "an absent student is counted at the top, and in no question's figures or classes" {
  tab = open_file(untidy)
  expect tab.has_text(css(".exam-summary"), "quiz.csv · 4 students · 1 absent · 3 questions · ")
  expect tab.texts(css(".strip button")) == ["31", "32", "33"]
  open_question(tab, 31)
  expect tab.texts(css(".option .count")) == ["2", "2", "0", "0", "0"]
  tab.click(css(".option.answer-blank"))
  expect tab.is_visible("Nobody left it blank")
  tab.click(css(".option.answer-b"))
  expect tab.texts(css(".classes .title")) == ["East", "West"]
  expect tab.texts(css(".classes .entry .note")) == ["2 of 3", "0 of 1"]
}

test "the download names the absent last, and a drop makes nobody else absent" {
  tab = open_file(untidy)
  tab.click("Rank list")
  at_first: List<Text> = [
    "Asha,East,1,12,3,0,0,1,12",
    "Zoya,West,2,4,1,0,2,2,4",
    "Ravi,East,3,2,1,2,0,3,2",
    "Meena,East,4,-3,0,3,0,4,-3",
    "Om,West,Absent,,,,,,",
  ]
  expect download_rows(tab) == at_first

  tab.click("Questions")
  open_question(tab, 31)
  tab.click("Drop it")
  expect listed_names(tab) == ["Ravi", "Zoya"]
  expect tab.texts(css("#rank-summary dd")) == ["1", "1", "2", "0"]
  for button in ["Apply", "Rank list"] { tab.click(button) }
  expect table_rows(tab) == [
    "Asha | East | 1 | 1 | – | 12 → 8 | 2 | 0 | 0",
    "Ravi | East | 2 | 3 | ▲ 1 | 2 → 3 | 1 | 1 | 0",
    "Zoya | West | 3 | 2 | ▼ 1 | 4 → 0 | 0 | 0 | 2",
    "Meena | East | 4 | 4 | – | −3 → −2 | 0 | 2 | 0",
    "Om | West | Absent |  |  |  |  |  | ",
  ]
  expect tab.has_text(css(".exam-summary"), "4 students · 1 absent")
  expect tab.texts(css(".log .link")) == ["Question 31"]
  tab.click("Undo Question 31")
  expect download_rows(tab) == at_first
}

test "the absent stay last, and in the file's order, whichever way the scores are sorted" {
  tab = open_file("N,C,1\nKey,,A\nZed,X,\nLow,X,B\nAbe,X,\nTop,X,A\nZed,X,")
  tab.click("Rank list")
  expect download_names(tab) == ["Top", "Low", "Zed", "Abe", "Zed"]
  for order in ["Top Low", "Low Top", "Top Low"] {
    expect listed_names(tab).join(" ") == "{order} Zed Abe Zed"
    tab.click("Score")
  }
}
