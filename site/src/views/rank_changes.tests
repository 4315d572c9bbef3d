import test_tabs { BrowserTab, css }
import ./quiz { open_quiz }

with test_tabs

// Swipes each column in turn up to the names, which stay put. Returns the table's rows, with just
// the columns that could then be seen whole.
fn readable_rows(tab: BrowserTab) -> List<Text> {
  (table, names) = (css(".data-table"), css("thead th:first-child"))
  is_readable = List.filled_by(tab.count(css("thead th")), at => {
    heading = css("thead th:nth-child({at + 1})")
    tab.scroll_by(table, tab.bounding_box(heading).x - right_of(tab, names), 0.0)
    (at == 0 or tab.bounding_box(heading).x >= right_of(tab, names) - 1.0)
      and right_of(tab, heading) <= right_of(tab, table) + 1.0
  })

  shown = List.filled_by(is_readable.size, at => at).filter(at => is_readable[at])
  tab.texts(css("tbody tr > *"))
    .chunks(is_readable.size)
    .map(cells => shown.map(at => cells[at]).join(" | "))
}

fn right_of(tab: BrowserTab, target: Str) -> F64 {
  box = tab.bounding_box(target)
  box.x + box.width
}

test "on a phone, one long name hides nobody's rank or score" {
  set_time_limit(120s)
  name = each("VENKATA SAI LAKSHMI NARASIMHA REDDY", "W".repeat(80))
  tab = open_quiz(text: "Name,Class,Q1,Q2\nKey,,A,B\n{name},East,A,C\nAsha,East,B,B\nRavi,West,C,C")
  tab.resize(each(360, 390), 800)
  for target in [css(".strip button:first-child"), "Drop it"] { tab.click(target) }
  expect readable_rows(tab) == ["{name} | 2 | ▼ 1 | 3 → −1", "Ravi | 2 | ▲ 1 | −2 → −1"]

  tab.click("Rank list")
  expect readable_rows(tab) == [
    "{name} | 1 | – | 3 | 1 | 1 | 0",
    "Asha | 1 | – | 3 | 1 | 1 | 0",
    "Ravi | 3 | – | −2 | 0 | 2 | 0",
  ]
}
