import random
import test_tabs { BrowserTab, css }
import ./exams { two_subjects }
import ./helpers { download_names, open_file, open_question, table_rows }

with test_tabs

// Swipes each column in turn up to the names, which stay put. Returns the table's rows, with just
// the columns that could then be seen whole.
fn readable_rows(tab: BrowserTab) -> List<Text> {
  (table, names) = (css(".data-table"), css("thead th:first-child"))
  is_readable = List.filled_by(tab.count(css("thead th")), at => {
    heading = css("thead th:nth-child({at + 1})")
    tab.scroll_by(table, tab.bounding_box(heading).x - right_of(tab, names), 0.0)
    (at == 0 or tab.bounding_box(heading).x >= right_of(tab, names) - 1.0)
      and right_of(tab, heading) <= right_of(tab, table) + 1.0
  })

  shown = List.filled_by(is_readable.size, at => at).filter(at => is_readable[at])
  tab.texts(css("tbody tr > *"))
    .chunks(is_readable.size)
    .map(cells => shown.map(at => cells[at]).join(" | "))
}

fn right_of(tab: BrowserTab, target: Str) -> F64 {
  box = tab.bounding_box(target)
  box.x + box.width
}

test "on a phone, one long name hides nobody's rank or score" {
  set_time_limit(120s)
  name = each("VENKATA SAI LAKSHMI NARASIMHA REDDY", "W".repeat(80))
  tab = open_file("Name,Class,Q1,Q2\nKey,,A,B\n{name},East,A,C\nAsha,East,B,B\nRavi,West,C,C")
  tab.resize(each(360, 390), 800)
  open_question(tab, 1)
  tab.click("Drop it")
  expect readable_rows(tab) == ["{name} | 2 | ▼ 1 | 3 → −1", "Ravi | 2 | ▲ 1 | −2 → −1"]

  tab.click("Rank list")
  expect readable_rows(tab) == [
    "{name} | 1 | – | 3 | 1 | 1 | 0",
    "Asha | 1 | – | 3 | 1 | 1 | 0",
    "Ravi | 3 | – | −2 | 0 | 2 | 0",
  ]
}

const screen_height = 640

fn expect_all_readable(tab: BrowserTab) {
  expect readable_rows(tab) == table_rows(tab)
  expect not tab.overflows_horizontally(css("html"))

  // A row that's taller than the screen would leave its figures out of sight of its name.
  expect tab.bounding_boxes(css("tbody tr")).all(row => row.height < F64(screen_height))
}

// A name has up to 2,000 pieces, and may have no place to break.
fn draw_name(seed: Int) -> Text {
  var rng = random.new(seed)
  piece = ["W", "Lakshmi ", "नरसिंह ", "王", "Anne-Marie"][rng.below(5)]
  "{piece.repeat([5, 20, 80, 2000][rng.below(4)])}{seed}"
}

test "whatever the names and the screen's width, every column can be read, and no name is lost" {
  set_time_limit(120s)
  width = each(360, 390, 560, 768, 1000, 1280)

  // Meena rises, Ravi falls, and Om is absent.
  (meena, ravi, om) = (draw_name(width), draw_name(width + 1), draw_name(width + 2))
  tab = open_file(two_subjects.replace("Meena", meena).replace("Ravi", ravi).replace("Om", om))
  tab.resize(width, screen_height)
  open_question(tab, 1)
  tab.click("Key B")
  expect_all_readable(tab)
  for button in ["Apply", "Rank list"] { tab.click(button) }
  expect_all_readable(tab)

  downloaded = download_names(tab)
  expect downloaded.has(meena) and downloaded.has(ravi) and downloaded.has(om)
  tab.click(css("tbody button", text: meena))
  expect tab.texts(css("dialog h2")) == [meena]
  expect not tab.overflows_horizontally(css("dialog, dialog h2"))
}
