import test_tabs { css, open_tab }
import ./exams { quiz }
import ./helpers { open_file, open_quiz }

with test_tabs

test "a wrong option shows its students' classes and their other misses" {
  tab = open_quiz()
  tab.click(css(".option.answer-b"))
  expect tab.is_visible("The 3 students who chose B")
  expect tab.texts(css(".classes .title")) == ["West", "East"]
  expect tab.texts(css(".classes .entry .note")) == ["2 of 6", "1 of 4"]
  expect tab.texts(css(".misses .title")) == ["Q3", "Q2", "Q4"]
  expect tab.texts(css(".misses .entry .note")) == [
    "3 missed it, against a usual 3: 0 blank, 3 wrong (3 chose A)",
    "2 missed it, against a usual 2: 1 blank, 1 wrong (1 chose C)",
    "3 missed it, against a usual 3: 1 blank, 2 wrong (2 chose A)",
  ]
  tab.click("Their names")
  expect tab.texts(css(".names")) == ["West: Fay, Jo", "East: Hal"]
}

test "a class isn't split by its capitals" {
  tab = open_file(quiz.replace("Fay,West", "Fay,WEST").replace("Hal,East", "Hal,east"))
  tab.click(css(".option.answer-b"))
  expect tab.texts(css(".classes .title")) == ["West", "East"]
  expect tab.texts(css(".classes .entry .note")) == ["2 of 6", "1 of 4"]
}

test "the bars are as long as their counts" {
  tab = open_quiz()
  tab.click(css(".option.answer-c"))
  for (bar, style) in [
    (".classes .entry:first-of-type .wrong", "width: 75%;"),
    (".misses .entry:first-of-type .wrong", "width: 25%;"),
    (".misses .entry:first-of-type .blank", "width: 50%;"),
    (".misses .entry:first-of-type .usual", "left: 75%;"),
  ] {
    expect tab.attribute(css(bar), "style") == style
  }
}

test "blanks are a group of their own, and an option may have nobody" {
  tab = open_quiz()
  tab.click(css(".option.answer-blank"))
  expect tab.is_visible("The 1 student who left it blank")
  tab.click(css(".option.answer-d"))
  expect tab.is_visible("Nobody chose D")
  tab.click(css(".option.answer-d"))
  expect tab.count(css("#choosers")) == 0
}

test "a habit shows across subjects, even while one is chosen" {
  tab = open_tab("/")
  for target in ["Mathematics: 1 to look into", "Q26: Sound", css(".option.answer-a")] {
    tab.click(target)
  }

  expect tab.is_visible("Unusually common in Bose and Faraday.")
  expect tab.texts(css(".misses .stands-out .title")).map(title => "{title.cut(' ').0}").sorted()
    == ["Q30", "Q33", "Q4"]
}

test "one wrong option leads to the class and the questions that share a planted habit" {
  tab = open_tab("/")
  tab.click("Q2: Sound")
  tab.click(css(".option.answer-a"))
  expect tab.is_visible("Unusually common in Darwin.")
  expect tab.texts(css(".misses .stands-out .title")).map(title => "{title.cut(' ').0}").sorted()
    == ["Q12", "Q6", "Q9"]
  tab.click("Show all 35")
  expect tab.count(css(".misses .entry")) == 35
  tab.click(css(".misses .entry:first-of-type"))
  expect tab.is_visible("Question 9 · Physics") and tab.count(css("#choosers")) == 0
}

test "a wrong answer's line opens its card and fades the others, until the card is closed" {
  tab = open_tab("/")
  tab.click("Q2: Sound")
  tab.click(css(".curve.answer-a text"))
  expect tab.is_visible("The 106 students who chose A")
  expect tab.texts(css(".curve.faded text")) == ["B", "C ✓", "D", "Blank"]

  opened = tab.screen()
  tab.click(css(".curve.answer-c text"))
  expect tab.screen() == opened
  expect tab.texts(css(".curve.faded text")) == ["B", "C ✓", "D", "Blank"]

  tab.click("Show all 35")
  expect tab.count(css(".misses .entry")) == 35
  tab.click("Show fewer")
  expect tab.count(css(".misses .entry")) == 4
  tab.click("Close this answer")
  expect tab.count(css("#choosers")) == 0 and tab.count(css(".curve.faded")) == 0
}
