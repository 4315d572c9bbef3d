// The steps that the page tests share, and their ways of reading the page back.
import csv
import test_tabs { BrowserTab, css, open_tab }
import ./exams { quiz }

pub fn drop_sheets(tab: BrowserTab, contents: [u8]) {
  tab.click("Open sheets")
  tab.add_file("quiz.csv", "text/csv", contents)
  tab.drop_files(css(".drop-zone"), ["quiz.csv"])
}

pub fn open_file(text: Str) -> BrowserTab {
  tab = open_tab("/")
  drop_sheets(tab, text)
  tab
}

pub fn open_quiz() -> BrowserTab { open_file(quiz) }

// Rekeys question 1 to C, drops question 2, and goes to the rank list.
pub fn open_corrected_quiz() -> BrowserTab {
  tab = open_quiz()
  for button in ["Key C", "Apply", "Next question", "Drop it", "Apply", "Rank list"] {
    tab.click(button)
  }

  tab
}

// A sheet is its answers, with "-" for a blank. Without `keys`, every question is keyed A.
pub fn open_sheets(sheets: [Str], keys: Text? = none) -> BrowserTab {
  questions = sheets[0].size
  var text = "Name,Class{",Q".repeat(questions)}\nKey,"
  for letter in (keys else "A".repeat(questions)).chars { text.add(",{letter}") }
  for at, sheet in sheets {
    text.add("\nS{at},East")
    for letter in sheet.chars { text.add(",{letter}") }
  }

  open_file(text)
}

// Opens an exam in which each sheet was handed in by so many students.
pub fn open_groups(keys: Str, groups: [(Int, Str)]) -> BrowserTab {
  open_sheets(groups.flat_map(((count, sheet)) => List<Str>.filled(count, sheet)), keys: keys)
}

// Opens the question that has this number, whatever its verdict.
pub fn open_question(tab: BrowserTab, number: Int) {
  tab.click(css(".strip [aria-label^='Q{number}:']"))
}

pub fn choose_subject(tab: BrowserTab, name: Str) {
  tab.click(css(".subjects [aria-label^='{name}:']"))
}

pub fn number_at(tab: BrowserTab, selector: Str, attribute: Str) -> F64 {
  tab.attribute(css(selector), attribute)?.to_float() else panic("the attribute isn't a number")
}

// Returns the rank table's rows, with a bar between the cells.
pub fn table_rows(tab: BrowserTab) -> List<Text> {
  tab.texts(css("tbody tr > *")).chunks(tab.count(css("thead th"))).map(cells => cells.join(" | "))
}

pub fn listed_names(tab: BrowserTab) -> List<Text> { tab.texts(css("tbody tr > :first-child")) }

pub fn download_ranks(tab: BrowserTab) -> List<Text> {
  tab.click("Download")
  file = tab.downloads().last() else panic("nothing was downloaded")
  csv.rows(file.body.utf8_lossy(), ',').map(cells => cells.join(","))
}

// Downloads the ranks, and returns the lines after the headings.
pub fn download_rows(tab: BrowserTab) -> List<Text> { download_ranks(tab)[1..] }

pub fn download_names(tab: BrowserTab) -> List<Text> {
  download_rows(tab).map(line => "{line.cut(',').0}")
}
