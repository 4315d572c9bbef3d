// A file's own question numbers, as the page shows them.
import test_tabs { css }
import ./exams { quiz }
import ./helpers { open_file }

with test_tabs

test "every part of the page calls a question by its heading's number" {
  tab = open_file(quiz.replace("Q1,Q2,Q3,Q4", "Q40,q7,999,Q01"))
  expect tab.texts(css(".strip button")) == ["40", "7", "999", "1"]
  expect tab.texts(css(".dot")) == ["40 Wrong key?", "7 Two answers?", "999", "1"]
  expect tab.attribute("Question 999", "data-tip") == "Q999: 30% right, separation 0.50"
  tab.click("Q40: Wrong key?")
  expect tab.texts(css("#question h2, #correction h2")) == ["Question 40", "Correct question 40"]
  tab.click(css(".option.answer-b"))
  expect tab.texts(css(".misses .title")) == ["Q999", "Q7", "Q1"]

  for button in ["Key C", "Apply", "Rank list", "Ivy"] { tab.click(button) }
  expect tab.texts(css("dialog .position")) == ["40", "7", "999", "1"]
  tab.press("escape")
  expect tab.texts(css(".log .link")) == ["Question 40"] and tab.is_visible("Undo Question 40")
}
