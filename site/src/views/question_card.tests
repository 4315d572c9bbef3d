import test_tabs { css, role, wait }
import ./helpers { number_at, open_question, open_quiz, open_sheets }

with test_tabs

test "a question's figures are those worked out by hand, under each marking" {
  tab = open_quiz()
  expect tab.texts(css(".option .count")) == ["2", "3", "4", "0", "1"]
  expect tab.texts(css(".option .share")) == ["20%", "30%", "40%", "0%", "10%"]
  expect tab.texts(css(".option .filled")) == ["A"]
  expect tab.texts(css("#question dd")) == ["20%", "70%", "10%", "−0.44"]
  tab.type("Marking", "+1 right, no penalty")
  expect tab.texts(css("#question dd")) == ["20%", "70%", "10%", "−0.50"]
  tab.type("Marking", "+3 right, −1 wrong")
  expect tab.texts(css("#question dd")) == ["20%", "70%", "10%", "−0.42"]
}

test "each point of a curve is drawn at its fifth's share" {
  tab = open_quiz()
  for (answer, counts) in [
    ("c", [0, 0, 0, 2, 2]),
    ("b", [1, 1, 1, 0, 0]),
    ("blank", [0, 0, 1, 0, 0]),
  ] {
    for fifth, count in counts {
      point = ".curve.answer-{answer} circle:nth-of-type({fifth + 1})"
      grid_line = ".popularity > .rule:nth-of-type({1 + 2 * count})"
      expect number_at(tab, point, "cy") == number_at(tab, grid_line, "y1")
    }
  }

  strongest = ".popularity .tick:has(+ .axis)"
  expect tab.texts(css(strongest)) == ["Strongest"]
  expect number_at(tab, ".curve.answer-c circle:last-of-type", "cx")
    == number_at(tab, strongest, "x")
  expect tab.attribute(css(".curve.answer-c circle:last-of-type"), "aria-label")
    == "C · Strongest fifth: 2 of 2 (100%)"
}

test "a curve's counts can be read with the keyboard" {
  tab = open_quiz()
  tab.focus(css(".option.answer-blank"))
  for _ in 0..4 { tab.press("tab") }
  wait(1s)
  expect tab.texts(role(:tooltip)) == [
    "C · Weakest 0 of 2 (0%), Weak 0 of 2 (0%), Middle 0 of 2 (0%), Strong 2 of 2 (100%), Strongest 2 of 2 (100%)",
  ]
}

test "a tie is drawn in the fifth where its middle falls, and keeps its rank" {
  tab = open_sheets(List.filled_by(10, at => if at == 0 { "AAA" } else { "BBB" }))
  open_question(tab, 1)
  expect tab.attribute("Line for B", "data-tip")
    == "B · Middle 9 of 9 (100%), Strongest 0 of 1 (0%)"
  tab.click("Rank list")
  expect tab.texts(css("tbody b")).join(" ") == "1 2 2 2 2 2 2 2 2 2"
}

test "a line's label stays at its end when a tie leaves the strongest fifth empty" {
  tab = open_sheets(["AA", "AA", "AA", "AA", "BA"])
  open_question(tab, 1)
  expect tab.attribute("Line for B", "data-tip") == "B · Middle 1 of 5 (20%)"
  gap = number_at(tab, ".curve.answer-b text", "x") - number_at(tab, ".curve.answer-b circle", "cx")
  expect 0.0 < gap < 15.0
}
