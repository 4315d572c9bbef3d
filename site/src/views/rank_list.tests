import csv
import test_tabs { BrowserTab, css }
import ./quiz { drop_sheets, open_quiz, quiz, table_rows }

with test_tabs

const as_printed: List<Text> = [
  "Ada | East | 1 | 1 | – | 11 | 3 | 1 | 0",
  "Ben | East | 2 | 2 | – | 7 | 2 | 1 | 1",
  "Cy | West | 3 | 3 | – | 6 | 2 | 2 | 0",
  "Gus | West | 4 | 4 | – | 4 | 1 | 0 | 3",
  "Dee | East | 5 | 5 | – | 3 | 1 | 1 | 2",
  "Eli | West | 5 | 5 | – | 3 | 1 | 1 | 2",
  "Ivy | West | 7 | 7 | – | 2 | 1 | 2 | 1",
  "Fay | West | 8 | 8 | – | 1 | 1 | 3 | 0",
  "Hal | East | 9 | 9 | – | −2 | 0 | 2 | 2",
  "Jo | West | 10 | 10 | – | −4 | 0 | 4 | 0",
]

// Rekeys question 1 to C, and drops question 2.
fn open_corrected() -> BrowserTab {
  tab = open_quiz()
  for button in ["Key C", "Apply", "Next question", "Drop it", "Apply", "Rank list"] {
    tab.click(button)
  }

  tab
}

test "a tie shares a rank, and a preview doesn't reach the list" {
  tab = open_quiz()
  tab.click("Key C")
  tab.click("Rank list")
  expect table_rows(tab) == as_printed
}

test "corrections outlast a reload, and can be undone oldest first" {
  tab = open_corrected()
  tab.reload()
  tab.click("Rank list")
  expect tab.texts(css(".log small")) == ["Rekey to C", "Drop the question"]
  expect table_rows(tab)[0] == "Ada | East | 1 | 1 | – | 11 → 12 | 3 | 0 | 0"
  tab.click("Undo Question 1")
  expect table_rows(tab)[1] == "Gus | West | 2 | 4 | ▲ 2 | 4 | 1 | 0 | 2"
  tab.click("Undo Question 2")
  expect table_rows(tab) == as_printed
}

test "undoing everything asks first" {
  tab = open_corrected()
  tab.click("Undo all")
  tab.press("escape")
  expect tab.count(css(".log li")) == 2
  tab.click("Undo all")
  tab.click("Undo them")
  expect table_rows(tab) == as_printed
}

test "the old scores follow the marking, and undoing everything keeps it" {
  tab = open_corrected()
  tab.type("Marking", "+3 right, −1 wrong")
  expect table_rows(tab)[0] == "Ada | East | 1 | 1 | – | 8 → 9 | 3 | 0 | 0"
  tab.click("Undo all")
  tab.click("Undo them")
  expect table_rows(tab)[0] == "Ada | East | 1 | 1 | – | 8 | 3 | 1 | 0"
}

test "the log leads back to a question, and marks a correction that's been replaced" {
  tab = open_corrected()
  for button in ["Question 1", "Key B", "Apply", "Rank list"] { tab.click(button) }
  expect tab.texts(css(".log li > :last-child")) == ["Replaced", "Undo", "Undo"]
}

test "another exam starts with no corrections, after a warning" {
  tab = open_corrected()
  tab.click("Open sheets")
  expect tab.is_visible("Opening another exam discards your 2 corrections.")
  tab.click("Close")
  drop_sheets(tab, quiz)
  tab.click("Discard them")
  expect table_rows(tab) == as_printed
}

test "the download has the corrected ranks, and the old ones" {
  tab = open_corrected()
  tab.click("Download")
  lines = csv.rows(tab.downloads()[0].body.utf8_lossy(), ',').map(cells => cells.join(","))
  expect lines.size == 11
  expect lines[4..7]
    == ["Dee,East,4,4,1,0,2,5,3", "Eli,West,5,-1,0,1,2,5,3", "Gus,West,5,-1,0,1,2,4,4"]
}

test "a double click doesn't also undo the correction that slides under the pointer" {
  tab = open_corrected()
  tab.double_click("Undo Question 1")
  expect tab.texts(css(".log small")) == ["Drop the question"]
}
