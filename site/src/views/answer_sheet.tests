import test_tabs { css }
import ./quiz { open_quiz }

test "a student's sheet shows where their marks changed" with test_tabs {
  tab = open_quiz()
  tab.click("Key C")
  tab.click("Ivy")
  expect tab.texts(css("dialog hgroup > *")) == ["Ivy", "West · Score 2 → −3"]
  expect tab.texts(css("dialog .marks")) == ["4 → −1", "−1", "0", "−1"]
  expect tab.texts(css("dialog .filled")) == ["A", "A", "B"]
  expect tab.texts(css("dialog .key")) == ["C", "B", "C", "D"]
  expect tab.texts(css("dialog .corrected .position")) == ["1"]
  tab.press("escape")
  expect tab.count(css("dialog")) == 0 and tab.is_visible("Apply")
}
