import test_tabs { css, open_tab }

with test_tabs

test "the first screen plots every question, and names the five that misfire" {
  tab = open_tab("/")
  expect tab.has_text(css(".exam-summary"), "600 students · 36 questions · 5 to look into")
  expect tab.count(css(".dot")) == 36
  expect tab.texts(css(".dot.misfire"))
    == ["7 Wrong key?", "11 Confusing?", "18 Two answers?", "21 Mostly blank", "29 Wrong key?"]
  expect tab.texts(css(".strip [aria-pressed=true]")) == ["29"]
}

test "a dot is chosen by a click or by the keyboard" {
  tab = open_tab("/")
  tab.click("Question 3")
  expect tab.texts(css(".strip [aria-pressed=true]")) == ["3"]
  tab.press_in("Question 7", "enter")
  expect tab.texts(css(".strip [aria-pressed=true]")) == ["7"]
}
