import test_tabs { css, open_tab }
import ./exams { five_students }
import ./helpers { open_file, open_question, open_quiz, open_sheets, table_rows }

with test_tabs

const rekeyed: List<Text> = [
  "Dee | East | 4 | 5 | ▲ 1 | 3 → 8",
  "Fay | West | 6 | 8 | ▲ 2 | 1",
  "Gus | West | 7 | 4 | ▼ 3 | 4 → −1",
  "Hal | East | 8 | 9 | ▲ 1 | −2",
  "Ivy | West | 9 | 7 | ▼ 2 | 2 → −3",
]

test "a preview changes nothing, applying does what it showed, and undoing restores the page" {
  tab = open_quiz()
  at_first = tab.screen()
  tab.click("Preview: Rekey to C")
  expect table_rows(tab) == rekeyed
  expect tab.texts(css("#rank-summary dd")) == ["3", "2", "5", "0"]
  expect tab.texts(css(".option .filled")) == ["A"]
  tab.click("Apply")
  expect table_rows(tab) == rekeyed
  expect tab.texts(css("#question dd")) == ["40%", "50%", "10%", "0.87"]
  tab.click("Undo")
  expect tab.screen() == at_first
}

test "a preview builds on the corrections already made, and the rank list then agrees with it" {
  tab = open_quiz()
  for button in ["Key C", "Apply", "Next question", "Drop it"] { tab.click(button) }
  shown: List<Text> = [
    "Gus | West | 5 | 7 | ▲ 2 | −1",
    "Hal | East | 7 | 8 | ▲ 1 | −2",
    "Ivy | West | 7 | 9 | ▲ 2 | −3 → −2",
    "Fay | West | 9 | 6 | ▼ 3 | 1 → −3",
    "Jo | West | 9 | 10 | ▲ 1 | −4 → −3",
  ]
  expect table_rows(tab) == shown
  tab.click("Apply")
  expect table_rows(tab) == shown
  tab.click("Rank list")
  expect tab.texts(css("tbody b")).join(" ") == "1 2 3 4 5 5 7 7 9 9"
}

test "a second answer costs nobody any marks, and can be taken off again" {
  tab = open_quiz()
  tab.click("Also accept C")
  expect table_rows(tab) == [
    "Dee | East | 4 | 5 | ▲ 1 | 3 → 8",
    "Gus | West | 5 | 4 | ▼ 1 | 4",
    "Eli | West | 6 | 5 | ▼ 1 | 3",
  ]
  tab.click("Also accept C")
  expect not tab.is_visible("Apply")
}

test "a third answer can be accepted along with a second" {
  tab = open_file(five_students)
  open_question(tab, 1)
  for button in ["Also accept B", "Also accept C"] { tab.click(button) }
  expect tab.is_visible("Preview: Accept A or B or C. Nothing has changed yet.")
  expect table_rows(tab) == ["Ravi | East | 1 | 2 | ▲ 1 | 7 → 12"]
  tab.click("Apply")
  expect tab.texts(css(".verdict b")) == ["Very easy"]
  tab.click("Rank list")
  expect table_rows(tab) == [
    "Ravi | East | 1 | 2 | ▲ 1 | 7 → 12 | 3 | 0 | 0",
    "Asha | East | 1 | 1 | – | 12 | 3 | 0 | 0",
    "Zoë | West | 3 | 3 | – | 3 → 8 | 2 | 0 | 1",
    "Meena | West | 4 | 4 | – | −3 → 2 | 1 | 2 | 0",
    "Om | West | Absent |  |  |  |  |  | ",
  ]
}

test "a dropped question keeps its dot and its figures, and is struck through on a sheet" {
  tab = open_file(five_students)
  open_question(tab, 1)
  for button in ["Drop it", "Apply"] { tab.click(button) }
  expect tab.texts(css(".verdict")) == [
    "Dropped It no longer counts toward anyone's score. These figures show how it would do if it did.",
  ]
  expect tab.texts(css(".dot.dropped")) == ["1 Dropped"]
  expect tab.texts(css("#question dd"))[3] == "0.49"
  tab.click("Ravi")
  expect tab.texts(css("dialog hgroup > *")) == ["Ravi", "East · Score 7 → 8"]
  expect tab.texts(css("dialog .marks")) == ["−1 → 0", "4", "4"]
  expect tab.texts(css("dialog .dropped .position")) == ["1"]
}

test "dropping a question gives back its penalties" {
  tab = open_quiz()
  tab.click("Drop it")
  tab.click("Apply")
  expect table_rows(tab)[1..3]
    == ["Fay | West | 6 | 8 | ▲ 2 | 1 → 2", "Gus | West | 7 | 4 | ▼ 3 | 4 → 0"]
  expect tab.is_visible("Q1: Dropped") and tab.is_checked("Drop it")
}

test "ending a drop is called bringing it back, and not rekeying" {
  (accepts_b, words) =
    each((false, "Bring it back, keyed A"), (true, "Bring it back, keyed A or B"))
  tab = open_sheets(["BAA", "CAA", "DAA", "BBB", "CBB", "DBB"])
  tab.type("Marking", "+1 right, no penalty")
  tab.click("Q2: Sound")
  if accepts_b {
    for button in ["Also accept B", "Apply"] { tab.click(button) }
  }

  for button in ["Drop it", "Apply", "Drop it"] { tab.click(button) }
  expect tab.is_visible("Preview: {words}. Nothing has changed yet.")
  tab.click("Apply")
  expect tab.is_visible("Applied: {words}. This is the difference that it makes.")
  tab.click("Rank list")
  expect tab.texts(css(".log small"))[Int(accepts_b)..] == ["Drop the question", words]
}

test "undoing a second correction goes back to the first" {
  tab = open_quiz()
  for button in ["Key C", "Apply", "Drop it", "Apply"] { tab.click(button) }
  expect tab.is_visible("Nobody's rank changes.")
  tab.click("Undo")
  expect table_rows(tab) == rekeyed and not tab.is_checked("Drop it")
}

test "a preview ends with Cancel, with the key in force, or on leaving the question" {
  tab = open_quiz()
  for way_out in ["Cancel", "Key A", "Next question"] {
    tab.click("Key D")
    expect tab.is_visible("Apply")
    tab.click(way_out)
    expect not tab.is_visible("Apply") and not tab.is_visible("Undo")
  }
}

test "a preview follows a change of marking" {
  tab = open_quiz()
  tab.click("Key C")
  tab.type("Marking", "+1 right, no penalty")
  expect table_rows(tab).has("Gus | West | 7 | 4 | ▼ 3 | 1 → 0")
}

test "an option that becomes the key is no longer shown as a wrong answer" {
  tab = open_quiz()
  tab.click(css(".option.answer-c"))
  tab.click("Key C")
  expect tab.count(css("#choosers")) == 1
  tab.click("Apply")
  expect tab.count(css("#choosers")) == 0
}

test "two tabs that preview the same correction make it only once" {
  first = open_quiz()
  second = open_tab("/")
  first.click("Key C")
  second.click("Key C")
  second.click("Apply")
  expect not first.is_visible("Apply")
  first.click("Undo")
  expect second.texts(css(".option .filled")) == ["A"]
}

test "taking every suggestion leaves nothing flagged" {
  tab = open_tab("/")
  for question in [7, 11, 18, 21, 29] {
    open_question(tab, question)
    tab.click(css("#correction header button"))
    tab.click("Apply")
  }

  expect tab.is_visible("none flagged")
}

test "a double click applies one correction, or undoes one" {
  tab = open_quiz()
  for button in ["Key C", "Apply", "Key B"] { tab.click(button) }
  tab.double_click("Apply")
  tab.double_click("Undo")
  expect tab.texts(css(".option .filled")) == ["C"]
}

test "a correction still counts if the browser can't save it" {
  tab = open_quiz()
  tab.set_storage_full(true)
  for button in ["Key C", "Apply", "Key B", "Apply", "Undo"] { tab.click(button) }
  expect table_rows(tab) == rekeyed
}

test "with a tie, more can enter the top ten than leave it" {
  tab = open_file("N,C,1,2\nKey,,A,A\n{"Sam,,,A\n".repeat(9)}Ada,,A,\nBen,,B,\nCy,,B,")
  open_question(tab, 1)
  tab.click("Key B")
  expect tab.texts(css("#rank-summary dd")) == ["2", "1", "9", "2"]
}
