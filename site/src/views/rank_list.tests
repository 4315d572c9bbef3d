import test_tabs { BrowserTab, css, wait }
import ./exams { five_students, quiz }
import ./helpers {
  download_names, download_rows, drop_sheets, listed_names, open_corrected_quiz, open_file,
  open_quiz, table_rows,
}

with test_tabs

const as_printed: List<Text> = [
  "Ada | East | 1 | 1 | – | 11 | 3 | 1 | 0",
  "Ben | East | 2 | 2 | – | 7 | 2 | 1 | 1",
  "Cy | West | 3 | 3 | – | 6 | 2 | 2 | 0",
  "Gus | West | 4 | 4 | – | 4 | 1 | 0 | 3",
  "Dee | East | 5 | 5 | – | 3 | 1 | 1 | 2",
  "Eli | West | 5 | 5 | – | 3 | 1 | 1 | 2",
  "Ivy | West | 7 | 7 | – | 2 | 1 | 2 | 1",
  "Fay | West | 8 | 8 | – | 1 | 1 | 3 | 0",
  "Hal | East | 9 | 9 | – | −2 | 0 | 2 | 2",
  "Jo | West | 10 | 10 | – | −4 | 0 | 4 | 0",
]

test "a tie shares a rank, and a preview doesn't reach the list" {
  tab = open_quiz()
  tab.click("Key C")
  tab.click("Rank list")
  expect table_rows(tab) == as_printed
}

test "corrections outlast a reload, and can be undone oldest first" {
  tab = open_corrected_quiz()
  tab.reload()
  tab.click("Rank list")
  expect tab.texts(css(".log small")) == ["Rekey to C", "Drop the question"]
  expect table_rows(tab)[0] == "Ada | East | 1 | 1 | – | 11 → 12 | 3 | 0 | 0"
  tab.click("Undo Question 1")
  expect table_rows(tab)[1] == "Gus | West | 2 | 4 | ▲ 2 | 4 | 1 | 0 | 2"
  tab.click("Undo Question 2")
  expect table_rows(tab) == as_printed
}

test "undoing everything asks first" {
  tab = open_corrected_quiz()
  tab.click("Undo all")
  tab.press("escape")
  expect tab.count(css(".log li")) == 2
  tab.click("Undo all")
  tab.click("Undo them")
  expect table_rows(tab) == as_printed
}

test "the old scores follow the marking, and undoing everything keeps it" {
  tab = open_corrected_quiz()
  tab.type("Marking", "+3 right, −1 wrong")
  expect table_rows(tab)[0] == "Ada | East | 1 | 1 | – | 8 → 9 | 3 | 0 | 0"
  tab.click("Undo all")
  tab.click("Undo them")
  expect table_rows(tab)[0] == "Ada | East | 1 | 1 | – | 8 | 3 | 1 | 0"
}

test "the log leads back to a question, and marks a correction that's been replaced" {
  tab = open_corrected_quiz()
  for button in ["Question 1", "Key B", "Apply", "Rank list"] { tab.click(button) }
  expect tab.texts(css(".log li > :last-child")) == ["Replaced", "Undo", "Undo"]
}

test "another exam starts with no corrections, after a warning" {
  tab = open_corrected_quiz()
  tab.click("Open sheets")
  expect tab.is_visible("Opening another exam discards your 2 corrections.")
  tab.click("Close")
  drop_sheets(tab, quiz)
  tab.click("Discard them")
  expect table_rows(tab) == as_printed
}

test "the download has the corrected ranks, and the old ones" {
  tab = open_corrected_quiz()
  lines = download_rows(tab)
  expect lines.size == 10
  expect lines[3..6]
    == ["Dee,East,4,4,1,0,2,5,3", "Eli,West,5,-1,0,1,2,5,3", "Gus,West,5,-1,0,1,2,4,4"]
}

test "a downloaded name or class gets no apostrophe, unless it would run as a formula" {
  tab = open_file("N,C,1\nKey,,A\n007,11-2,A\n=1+1,11-2,B\n008,11-3,")
  tab.click("Rank list")
  expect download_rows(tab)
    == ["007,11-2,1,4,1,0,0,1,4", "'=1+1,11-2,2,-1,0,1,0,2,-1", "008,11-3,Absent,,,,,,"]
}

test "a double click doesn't also undo the correction that slides under the pointer" {
  tab = open_corrected_quiz()
  tab.double_click("Undo Question 1")
  expect tab.texts(css(".log small")) == ["Drop the question"]
}

fn search_for_om(tab: BrowserTab) {
  tab.type("Search", "om")
  wait(1s)
}

fn filter_by_west(tab: BrowserTab) {
  tab.click("Filter by Class")
  tab.click(css("label", text: "West 3"))
  tab.press("escape")
}

test "the search, the class filter and the order by name all take in the absent" {
  tab = open_file(five_students)
  tab.click("Rank list")
  om = "Om | West | Absent |  |  |  |  |  | "
  match each(0..3) {
    0 => {
      search_for_om(tab)
      expect table_rows(tab) == [om]
    }
    1 => {
      filter_by_west(tab)
      expect table_rows(tab) == [
        "Zoë | West | 3 | 3 | – | 3 | 1 | 1 | 1",
        "Meena | West | 4 | 4 | – | −3 | 0 | 3 | 0",
        om,
      ]
    }
    else => {
      tab.click("Student")
      expect listed_names(tab) == ["Asha", "Meena", "Om", "Ravi", "Zoë"]
    }
  }
}

test "the download has everyone despite a search or a filter, as UTF-8 with a byte order mark" {
  tab = open_file(five_students)
  tab.click("Rank list")
  if each(true, false) { search_for_om(tab) } else { filter_by_west(tab) }
  expect not listed_names(tab).has("Asha")
  expect download_names(tab) == ["Asha", "Ravi", "Zoë", "Meena", "Om"]
  bytes = tab.downloads()[0].body
  expect bytes[..3] == [0xef, 0xbb, 0xbf] and bytes.utf8() is not none
}
