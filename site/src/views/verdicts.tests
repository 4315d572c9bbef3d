// The verdicts that the page gives on exams that are easy to misjudge.
import test_tabs { BrowserTab, css }
import ./helpers { drop_sheets, open_file, open_groups, open_question, open_sheets }

with test_tabs

test "a question that nobody got right is flagged, though its marks have no spread" {
  tab = open_sheets(["BAA", "CAA", "DAA", "BBB", "CBB", "DBB"])
  tab.type("Marking", "+1 right, no penalty")
  for label in ["Q1: Nobody right", "Q2: Sound", "Q3: Sound", "1 to look into"] {
    expect tab.is_visible(label)
  }

  expect tab.texts(css(".strip .warning")) == ["1"]
  expect tab.texts(css(".verdict b, #correction header button"))
    == ["Nobody right", "Preview: Drop the question"]
}

test "a question that nobody got right isn't sound because the strong left it blank" {
  tab = open_sheets(["-AA", "-AA", "BBB", "CBB", "DBB", "BBB"])
  expect tab.is_visible("Q1: Nobody right")
  expect tab.texts(css(".dot.misfire")) == ["1 Nobody right"]
}

test "nor is it sound because most left it blank" {
  tab = open_sheets(["-AA", "-AA", "-AA", "BBB", "CBB"])
  expect tab.texts(css(".verdict"))
    == ["Mostly blank Most students left it blank, and nobody is marked right. Was it taught?"]
}

test "one student and one question leave nothing to plot, and the page says so" {
  tab = open_file("Name,Class,Q1\nKey,,A\nAda,East,B")
  expect tab.count(css(".dot")) == 0
  expect tab.is_visible("Not plotted: 1 question with no spread of marks to compare.")
  expect tab.texts(css(".verdict b")) == ["Wrong key?"]
  drop_sheets(tab, "Name,Class,Q1\nKey,,A\nAda,East,B\nBen,East,C")
  expect tab.texts(css(".verdict b")) == ["Nobody right"]
  drop_sheets(tab, "Name,Class,Q1\nKey,,A\nAda,East,A\nBen,East,C")
  expect tab.texts(css(".verdict b")) == ["Can't be judged"]
}

// Returns question 1's verdict, its separation, and any correction that's offered.
fn first_judgment(tab: BrowserTab) -> List<Text> {
  open_question(tab, 1)
  tab.texts(css(".verdict b, #question dl > :last-child dd, #correction header button"))
}

test "a wrong key that fools nine tenths is exposed, under each marking" {
  tab = open_groups("AAAA", [(9, "BAAA"), (45, "AABB"), (46, "ABBB")])
  tab.type("Marking", each("+4 right, −1 wrong", "+3 right, −1 wrong", "+1 right, no penalty"))
  expect first_judgment(tab) == ["Wrong key?", "−0.83", "Preview: Rekey to B"]
  expect tab.is_visible("1 to look into")
}

test "a question that only the best left blank is confusing, and not very easy" {
  tab = open_groups("AAAA", [(9, "-AAA"), (45, "AABB"), (46, "ABBB")])
  expect first_judgment(tab) == ["Confusing?", "−0.83", "Preview: Drop the question"]
}

test "a question that a few of the weak got wrong is still very easy" {
  tab = open_groups("AAAA", [(9, "AAAA"), (41, "AABB"), (4, "BABB"), (41, "ABBB"), (5, "BBBB")])
  expect first_judgment(tab) == ["Very easy", "0.10"]
}

test "a wrong key isn't taken for one of two answers because the weak left the question blank" {
  (with_key, separation) = each((3, "−0.29"), (5, "−0.18"))
  tab = open_groups("BAA", [(30, "AAA"), (with_key, "BAA"), (2, "BBB"), (30, "-BB"), (5, "-AA")])
  expect first_judgment(tab) == ["Wrong key?", separation, "Preview: Rekey to A"]

  // With no penalty, the sheets can't tell the two apart.
  tab.type("Marking", "+1 right, no penalty")
  expect tab.texts(css(".verdict b")) == ["Two answers?"]
}
