// An exam that's small enough to mark by hand, for the page tests. Question 1 should be keyed C.
import csv
import test_tabs { BrowserTab, css, open_tab }

// At +4 and −1, the marks for questions 2 to 4 are 12, 8, 7, 4, 3, 2, 0, −1, −2 and −3, so for
// question 1 each pair of rows is a fifth. The totals are 11, 7, 6, 3, 3, 1, 4, −2, 2 and −4.
pub const quiz = """
  Name,Class,Q1,Q2,Q3,Q4
  Key,,A,B,C,D
  Ada,East,C,B,C,D
  Ben,East,C,B,C,-
  Cy,West,C,B,C,A
  Dee,East,C,B,-,-
  Eli,West,-,B,A,-
  Fay,West,B,B,A,A
  Gus,West,A,-,-,-
  Hal,East,B,-,A,-
  Ivy,West,A,A,-,B
  Jo,West,B,C,A,A
  """

// This one has an absent student, its own question numbers, and a class that's spelled three ways.
pub const untidy = """
  Name,Class,Q31,Q32,Q33
  Key,,A,B,C
  Asha,East,A,B,C
  Om,West,,-,
  Ravi,east,B,B,D
  Meena,EAST,B,C,D
  Zoya,West,A,,
  """

pub const subject_row = "Subject,,Physics,,Maths,,PHYSICS,Maths"

// Om sat neither subject, Ravi and Isha only Physics, and Dev only Maths.
pub const two_subjects = """
  Name,Class,Q1,Q2,Q3,Q4,Q5,Q6
  {subject_row}
  Key,,A,B,C,D,A,B
  Asha,East,A,B,C,A,A,A
  Om,West,,,,,,
  Ravi,East,A,B,,,A,
  Meena,West,B,C,C,D,B,B
  Zoya,West,B,B,C,D,,A
  Dev,East,,,A,A,,
  Isha,East,B,C,,,C,
  """

// The totals are 7, 12, 3 and −3, and Om is absent.
pub const five_students = """
  Name,Class,Q1,Q2,Q3
  Key,,A,B,C
  Ravi,East,B,B,C
  Om,West,,,
  Asha,East,A,B,C
  Zoë,West,C,B,
  Meena,West,B,A,D
  """

pub fn drop_sheets(tab: BrowserTab, contents: [u8]) {
  tab.click("Open sheets")
  tab.add_file("quiz.csv", "text/csv", contents)
  tab.drop_files(css(".drop-zone"), ["quiz.csv"])
}

pub fn open_quiz(text: Str = quiz) -> BrowserTab {
  tab = open_tab("/")
  drop_sheets(tab, text)
  tab
}

// A sheet is its answers, with "-" for a blank. Without `keys`, every question is keyed A.
pub fn open_sheets(sheets: [Str], keys: Text? = none) -> BrowserTab {
  questions = sheets[0].size
  var text = "Name,Class{",Q".repeat(questions)}\nKey,"
  for letter in (keys else "A".repeat(questions)).chars { text.add(",{letter}") }
  for at, sheet in sheets {
    text.add("\nS{at},East")
    for letter in sheet.chars { text.add(",{letter}") }
  }

  tab = open_tab("/")
  drop_sheets(tab, text)
  tab
}

// Opens an exam in which each sheet was handed in by so many students.
pub fn open_groups(keys: Str, groups: [(Int, Str)]) -> BrowserTab {
  open_sheets(groups.flat_map(((count, sheet)) => List<Str>.filled(count, sheet)), keys: keys)
}

pub fn number_at(tab: BrowserTab, selector: Str, attribute: Str) -> F64 {
  tab.attribute(css(selector), attribute)?.to_float() else panic("the attribute isn't a number")
}

// Returns the rank table's rows, with a bar between the cells.
pub fn table_rows(tab: BrowserTab) -> List<Text> {
  tab.texts(css("tbody tr > *")).chunks(tab.count(css("thead th"))).map(cells => cells.join(" | "))
}

pub fn listed_names(tab: BrowserTab) -> List<Text> { tab.texts(css("tbody tr > :first-child")) }

pub fn download_ranks(tab: BrowserTab) -> List<Text> {
  tab.click("Download")
  file = tab.downloads().last() else panic("nothing was downloaded")
  csv.rows(file.body.utf8_lossy(), ',').map(cells => cells.join(","))
}
