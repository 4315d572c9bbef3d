import test_tabs { BrowserTab, css }
import ./quiz { number_at, open_quiz }

with test_tabs

// Reads a dot's place off the grid lines, as a person would.
fn read_dot(tab: BrowserTab, number: Int) -> Text {
  style = tab.attribute(css(".dot:has([aria-label='Question {number}'])"), "style") else ""
  place =
    style.replace("px", " ").replace(":", " ").words().list().filter_map(word => word.to_float())
  left = number_at(tab, ".scatter .zero", "x1")
  right = number_at(tab, ".scatter .zero", "x2")
  zero = number_at(tab, ".scatter .zero", "y1")
  tenth = number_at(tab, ".scatter .zero + text + line", "y1") - zero
  "{((place[0] - left) / (right - left)).to_fixed(2)}, {((place[1] - zero) / tenth / 10.0).to_fixed(2)}"
}

test "each dot lies at its question's share of right answers and its separation" {
  tab = open_quiz()
  expect [1, 2, 3, 4].map(number => read_dot(tab, number))
    == ["0.20, -0.44", "0.60, 0.11", "0.30, 0.50", "0.10, 0.40"]
}
