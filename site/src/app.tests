import test_tabs { css, open_tab }
import ./views/helpers { open_file, table_rows }

with test_tabs

test "the first screen plots every question, and names the five that misfire" {
  tab = open_tab("/")
  expect tab.has_text(css(".exam-summary"), "600 students · 36 questions · 5 to look into")
  expect tab.texts(css(".subjects button"))
    == ["Whole paper 5", "Physics 2", "Chemistry 2", "Mathematics 1"]
  expect tab.count(css(".dot")) == 36
  expect tab.texts(css(".dot.misfire"))
    == ["7 Wrong key?", "11 Confusing?", "18 Two answers?", "21 Mostly blank", "29 Wrong key?"]
  expect tab.texts(css(".strip [aria-pressed=true]")) == ["29"]
}

test "README.md's example runs as shown" {
  example = """
    Name,Class,Q1,Q2,Q3,Q4
    Key,,A,B,C,D
    Asha,East,C,B,C,D
    Ravi,West,C,B,C,
    Meena,East,C,B,A,
    Dev,West,A,C,,
    Zoya,West,B,C,A,A
    """
  tab = open_file(example)
  expect tab.has_text(css(".exam-summary"), "5 students · 4 questions · 1 to look into")
  expect tab.texts(css("#question h2, .verdict")) == [
    "Question 1",
    "Wrong key? The key says A, but it's C that strong students choose. Work the question again.",
  ]
  tab.click("Preview: Rekey to C")
  expect tab.texts(css("thead th")) == ["Student", "Class", "Rank", "Was", "Move", "Score"]
  expect table_rows(tab)
    == ["Meena | East | 3 | 4 | ▲ 1 | 2 → 7", "Dev | West | 4 | 3 | ▼ 1 | 3 → −2"]
  tab.click("Apply")
  expect tab.texts(css(".verdict b")) == ["Sound"] and tab.is_visible("none flagged")
  tab.click("Rank list")
  expect tab.texts(css("tbody tr > :is(:first-child, :nth-child(3))")).join(" ")
    == "Asha 1 Ravi 2 Meena 3 Dev 4 Zoya 5"
}

test "a dot is chosen by a click or by the keyboard" {
  tab = open_tab("/")
  tab.click("Question 3")
  expect tab.texts(css(".strip [aria-pressed=true]")) == ["3"]
  tab.press_in("Question 7", "enter")
  expect tab.texts(css(".strip [aria-pressed=true]")) == ["7"]
}

test "every tip can be reached by the keyboard, by itself or as part of a larger one" {
  tab = open_tab("/")
  reached = "[data-tip]:is(button, [tabindex='0'])"
  for target in [css(".option.answer-b"), "Key D", "Apply", "Rank list"] {
    tab.click(target)
    expect tab.count(css("[data-tip]"))
      == tab.count(css("{reached}, {reached} [data-tip], .open-dot [data-tip]"))

    // The open dot is a copy of one that's reached.
    if tab.count(css(".scatter")) > 0 {
      expect tab.attribute(css(".open-dot [data-tip]"), "data-tip")
        == tab.attribute(css(".dot [aria-pressed=true]"), "data-tip")
    }
  }
}

test "the page opens on the worst question, and the arrows wrap round the paper" {
  tab = open_tab("/")
  expect tab.has_text(css(".verdict"), "The key says A, but it's D that strong students choose.")
  expect tab.texts(css(".option .wording")) == ["1/2", "1/4", "2/3", "3/4", "Left blank"]
  tab.click("Q1: Very easy")
  expect tab.is_visible("What is the SI unit of force?")
  tab.click("Previous question")
  expect tab.is_visible("Question 36 · Mathematics")
  tab.click("Next question")
  expect tab.is_visible("Question 1 · Physics")
}

test "a wrong key is exposed on a question that nearly everyone can do" {
  tab = open_tab("/")
  for button in ["Q1: Very easy", "Key A", "Apply"] { tab.click(button) }
  expect tab.texts(css(".verdict b, #correction header button"))
    == ["Wrong key?", "Preview: Rekey to B"]
}

test "on a phone nothing spills sideways, and what's opened comes into view" {
  tab = open_tab("/")
  tab.resize(360, 740)
  tab.click("Q7: Wrong key?")
  expect tab.bounding_box(css(".verdict")).y < 400.0
  tab.click(css(".option.answer-c"))
  expect tab.bounding_box(css("#choosers h2")).y < 400.0
  for button in ["Key C", "Apply", "Rank list"] {
    tab.click(button)
    expect not tab.overflows_horizontally(css("html"))
  }
}

test "random use doesn't break the page" {
  set_time_limit(120s)
  open_tab("/").run_random_steps(80)
}
