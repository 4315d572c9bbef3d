import test_tabs { css }
import ./helpers { open_quiz }

test "a student's sheet shows where their marks changed" with test_tabs {
  tab = open_quiz()
  tab.click("Key C")
  tab.click("Ivy")
  expect tab.texts(css("dialog hgroup > *")) == ["Ivy", "West · Score 2 → −3"]
  expect tab.texts(css("dialog .marks")) == ["4 → −1", "−1", "0", "−1"]
  expect tab.texts(css("dialog .filled")) == ["A", "A", "B"]
  expect tab.texts(css("dialog .key")) == ["C", "B", "C", "D"]
  expect tab.texts(css("dialog .corrected .position")) == ["1"]
  tab.press("escape")
  expect tab.count(css("dialog")) == 0 and tab.is_visible("Apply")
}

test "a sheet shows a blank apart from a wrong answer, even when neither costs anything"
    with test_tabs {
  tab = open_quiz()
  tab.type("Marking", "+1 right, no penalty")
  tab.click("Rank list")
  tab.click("Ben")
  expect tab.texts(css("dialog .marks")) == ["0", "1", "1", "0"]
  for (position, tone, label) in [
    (1, "danger", "C, key A"),
    (2, "success", "B, key B"),
    (4, "quiet", "Blank, key D"),
  ] {
    expect tab.attribute(css("dialog li:nth-child({position}) .{tone}"), "aria-label") == label
  }
}
