import test_tabs { BrowserTab, css }
import ../views/helpers { number_at, open_quiz }

with test_tabs

// Reads the ranks at a thread's two ends off the rail, which runs from 1 to 10.
fn read_thread(tab: BrowserTab, student: Int) -> Text {
  path = tab.attribute(css(".threads path:nth-child({student + 1})"), "d") else ""
  numbers = path.words().list().filter_map(word => word.to_float())
  left = number_at(tab, ".rank-flow line:first-of-type", "x1")
  right = number_at(tab, ".rank-flow line:first-of-type", "x2")
  [numbers[0], numbers[6]].map(x => (1.0 + 9.0 * (x - left) / (right - left)).to_fixed(0)).join(">")
}

test "each thread runs from a student's old rank to their new one" {
  tab = open_quiz()
  tab.click("Key C")
  expect List.filled_by(10, student => read_thread(tab, student)).join(" ")
    == "1>1 2>2 3>3 5>4 5>5 8>6 4>7 9>8 7>9 10>10"
  expect tab.count(css(".threads .success")) == 3 and tab.count(css(".threads .danger")) == 2
  expect tab.texts(css(".extremes span")) == ["Biggest rise Fay, 8 → 6", "Biggest fall Gus, 4 → 7"]
}
