// A paper with two subjects, as the page shows it.
import test_tabs { css }
import ./quiz { drop_sheets, open_quiz, subject_row, two_subjects }

with test_tabs

test "a question is judged by those who sat its subject" {
  tab = open_quiz(text: two_subjects)
  expect tab.texts(css(".exam-summary"))
    == ["quiz.csv · 6 students · 1 absent · 6 questions · 1 to look into"]
  expect tab.is_visible("Q6: Two answers?")
  tab.click("Q4: Sound")
  expect tab.texts(css("#question .eyebrow, #question h2")) == ["Maths", "Question 4"]
  expect tab.texts(css(".verdict"))
    == ["Sound Students who do well on the rest of Maths tend to do well here too."]
  expect tab.texts(css("#question dd")) == ["50%", "50%", "0%", "0.70"]
  expect tab.attribute("Question 4", "data-tip") == "Q4: 50% right, separation 0.70"
  tab.click(css(".option.answer-blank"))
  expect tab.is_visible("Nobody left it blank")
  tab.click("Q5: Sound")
  expect tab.texts(css("#question dd")) == ["40%", "40%", "20%", "0.97"]
  tab.click(css(".option.answer-blank"))
  tab.click("Their names")
  expect tab.texts(css(".names")) == ["West: Zoya"]
}

test "without the Subject row, the same questions are judged by the whole paper" {
  tab = open_quiz(text: two_subjects.replace(subject_row, ""))
  expect tab.is_visible("Q5: Two answers?")
  tab.click("Q4: Wrong key?")
  expect tab.texts(css("#question dd"))[3] == "−0.05"
}

test "each of a group's other misses counts just those who sat its subject" {
  tab = open_quiz(text: two_subjects)
  for target in [css(".strip button:first-child"), css(".option.answer-b")] { tab.click(target) }
  expect tab.texts(css(".classes .entry > :not(.bar)")) == ["West", "2 of 2", "East", "1 of 3"]
  expect tab.texts(css(".misses .entry > :not(.bar)")) == [
    "Q5",
    "3 of 3 who sat Physics missed it, against a usual 2: 1 blank, 2 wrong (1 chose B)",
    "Q2",
    "2 of 3 who sat Physics missed it, against a usual 2: 0 blank, 2 wrong (2 chose C)",
    "Q6",
    "1 of 2 who sat Maths missed it, against a usual 1: 0 blank, 1 wrong (1 chose A)",
  ]
  expect tab.attribute(css(".misses .entry:last-of-type .wrong"), "style") == "width: 50%;"
}

test "a subject of one question can't be judged" {
  tab = open_quiz(text: two_subjects.replace(subject_row, "subject,,Physics,,,,,Maths"))
  tab.click("Q6: Can't be judged")
  expect tab.texts(css(".option .count")) == ["2", "1", "0", "0", "0"]
}

test "a small subject gets the warning about chance, however large the exam" {
  top = "N,C,1,2\nSubject,,Art,Law\nKey,,A,A{"\nUma,,A,A".repeat(99)}"
  warning = "With under 100 students in a subject, chance alone can flag a question."
  expect open_quiz(text: "{top}\nJai,,A,").is_visible(warning)
  expect not open_quiz(text: "{top}\nJai,,A,A").is_visible(warning)
}

test "a bad Subject row is refused, and the open exam keeps its corrections" {
  tab = open_quiz(text: two_subjects)
  for button in ["Key A", "Apply", "Rank list"] { tab.click(button) }
  before = tab.screen()
  lines = two_subjects.lines()
  for (text, reason) in [
    (
      two_subjects.replace(subject_row, "Subject,,,Physics,Maths,,Physics,Maths"),
      "Line 2: question 1 has no subject.",
    ),
    (
      "{two_subjects.replace("{subject_row}\n", "")}\n{subject_row}",
      "Line 10: the Subject row goes after the headings, just above or just below the key.",
    ),
    ([0, 1, 2, 5, 9].map(at => lines[at]).join("\n"), "Nobody answered a question in Maths."),
  ] {
    drop_sheets(tab, text)
    expect tab.texts(css("dialog .danger")) == [reason]
    tab.click("Close")
    expect tab.screen() == before
  }
}

test "the dialog explains the Subject row" {
  tab = open_quiz()
  tab.click("Open sheets")
  expect tab.has_text(css("dialog"), "The Subject row is optional")
  expect tab.has_text(css("dialog pre"), "Subject,,Physics,,Maths")
}
