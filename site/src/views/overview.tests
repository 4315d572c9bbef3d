import random
import test_tabs { BrowserTab, css }
import ./helpers { number_at, open_file, open_question, open_quiz, open_sheets }

with test_tabs

// Reads a dot's place off the grid lines, as a person would.
fn read_dot(tab: BrowserTab, number: Int) -> Text {
  style = tab.attribute(css(".dot:has([aria-label='Question {number}'])"), "style") else ""
  place =
    style.replace("px", " ").replace(":", " ").words().list().filter_map(word => word.to_float())
  left = number_at(tab, ".scatter .zero", "x1")
  right = number_at(tab, ".scatter .zero", "x2")
  zero = number_at(tab, ".scatter .zero", "y1")
  tenth = number_at(tab, ".scatter .zero + text + line", "y1") - zero
  "{((place[0] - left) / (right - left)).to_fixed(2)}, {((place[1] - zero) / tenth / 10.0).to_fixed(2)}"
}

test "each dot lies at its question's share of right answers and its separation" {
  tab = open_quiz()
  expect [1, 2, 3, 4].map(number => read_dot(tab, number))
    == ["0.20, -0.44", "0.60, 0.11", "0.30, 0.50", "0.10, 0.40"]
}

// Abler students get more of its 180 questions right, so the dots crowd into the top zone.
fn open_long_paper() -> BrowserTab {
  var rng = random.new(1)
  var sheets = List<Text>()
  for _ in 0..200 {
    ability = rng.normal()
    answers = List.filled_by(180, at => {
      if 0.5 * ability + rng.normal() > F64(at - 110) / 70.0 {
        "A"
      } else {
        ["B", "C", "D"][rng.below(3)]
      }
    })

    sheets.push(answers.join(""))
  }

  open_sheets(sheets.map(sheet => sheet[..]))
}

fn are_apart(tab: BrowserTab, one: Str, other: Str) -> Bool {
  (a, b) = (tab.bounding_box(css(one)), tab.bounding_box(css(other)))
  a.x + a.width <= b.x or b.x + b.width <= a.x or a.y + a.height <= b.y or b.y + b.height <= a.y
}

test "among 180 dots, the open one is on top and numbered, and the captions are over the rest" {
  set_time_limit(120s)
  tab = open_long_paper()
  tab.resize(each(1280, 360), 800)
  expect tab.texts(css(".dot ~ .caption"))
    == ["Separates strong from weak", "Measures little", "Rewards the weak"]
  expect tab.count(css(".caption ~ .dot")) == 0
  expect tab.texts(css(".strip button")) == List.filled_by(180, at => "{at + 1}")
  for number in 1..=180 by 22 {
    open_question(tab, number)
    expect tab.texts(css(".scatter > .open-dot:last-child")) == ["{number}"]
    expect tab.attribute(css(".open-dot"), "style")
      == tab.attribute(css(".dot:has([aria-label='Question {number}'])"), "style")
    for zone in ["success", "quiet", "danger"] {
      expect are_apart(tab, ".caption.{zone}", ".open-dot .spot")
    }
  }
}

test "a caption gives way to a dot" {
  // Most have everything right, so the dots lie along the right, where a caption would go.
  tab = open_sheets(List.filled(40, "AAA") + ["BBA", "BAB", "ABB", "BAA", "ABA", "AAB"])
  for number in 1..=3 {
    open_question(tab, number)
    expect are_apart(tab, ".caption.success", ".open-dot")
  }
}

test "a file near the size limit opens, and its dots aren't buried under labels" {
  set_time_limit(120s)
  var rng = random.new(1)
  var text = "Name,Class{",Q".repeat(180)}\nKey,{",A".repeat(180)}"
  for student in 0..5000 {
    text.add("\nS{student},East")
    for _ in 0..180 { text.add([",A", ",B", ",C", ",D", ","][rng.below(5)]) }
  }

  tab = open_file(text)
  expect tab.is_visible("180 to look into")
  expect tab.texts(css(".dot")) == List.filled(180, "")
}
