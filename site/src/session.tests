import test_tabs { css, open_tab }
import ./views/quiz { drop_sheets, open_quiz, quiz }

with test_tabs

const key = "questions-that-misfire"

test "a tab that hasn't heard of another exam doesn't give it a correction" {
  (tab, other) = (open_tab("/"), open_tab("/", browser: "other"))
  drop_sheets(other, quiz)
  for button in ["Q2: Sound", "Key A"] { tab.click(button) }
  tab.store(:local, key, other.stored(:local, key), is_heard: false)
  tab.click("Apply")
  tab.click("Rank list")
  expect tab.has_text(css(".exam-summary"), "10 students")
  expect tab.texts(css(".log small")) == []
}

test "a yes to Undo all doesn't reach an exam that was opened after the question" {
  (tab, other) = (open_quiz(), open_tab("/"))
  for button in ["Key C", "Apply", "Rank list", "Undo all"] { tab.click(button) }
  other.click("Undo")
  drop_sheets(other, quiz.replace("Ada", "Amy"))
  for button in ["Key B", "Apply"] { other.click(button) }
  tab.click("Undo them")
  expect tab.texts(css(".log small")) == ["Rekey to B"]
}
