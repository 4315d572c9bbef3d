// A paper with two subjects, as the page shows it.
import test_tabs { BrowserTab, css, open_tab }
import ./exams { subject_row, two_subjects, without_subjects }
import ./helpers {
  choose_subject, download_ranks, download_rows, drop_sheets, listed_names, open_file,
  open_question, open_quiz, table_rows,
}

with test_tabs

const nine_headings = "Name,Class,Rank,Score,Right,Wrong,Blank,Old rank,Old score"

// Returns the choice at the top, and the open question's number.
fn place(tab: BrowserTab) -> List<Text> {
  tab.texts(css(".subjects [aria-pressed=true], .strip [aria-pressed=true]"))
}

test "a question is judged by those who sat its subject" {
  tab = open_file(two_subjects)
  expect tab.texts(css(".exam-summary"))
    == ["quiz.csv · 6 students · 1 absent · 6 questions · 1 to look into"]
  expect tab.is_visible("Q6: Two answers?")
  tab.click("Q4: Sound")
  expect tab.texts(css("#question .eyebrow, #question h2")) == ["Maths", "Question 4"]
  expect tab.texts(css(".verdict"))
    == ["Sound Students who do well on the rest of Maths tend to do well here too."]
  expect tab.texts(css("#question dd")) == ["50%", "50%", "0%", "0.70"]
  expect tab.attribute("Question 4", "data-tip") == "Q4: 50% right, separation 0.70"
  tab.click(css(".option.answer-blank"))
  expect tab.is_visible("Nobody left it blank")
  tab.click("Q5: Sound")
  expect tab.texts(css("#question dd")) == ["40%", "40%", "20%", "0.97"]
  tab.click(css(".option.answer-blank"))
  tab.click("Their names")
  expect tab.texts(css(".names")) == ["West: Zoya"]
}

test "without the Subject row, the same questions are judged by the whole paper" {
  tab = open_file(without_subjects(two_subjects))
  expect tab.is_visible("Q5: Two answers?")
  tab.click("Q4: Wrong key?")
  expect tab.texts(css("#question dd"))[3] == "−0.05"
  expect tab.count(css(".subjects")) == 0
  tab.click("Rank list")
  expect download_ranks(tab)[..2] == [nine_headings, "Asha,East,1,14,4,2,0,1,14"]
  expect tab.downloads().last()?.name == "ranks.csv"
}

test "each of a group's other misses counts just those who sat its subject" {
  tab = open_file(two_subjects)
  open_question(tab, 1)
  tab.click(css(".option.answer-b"))
  expect tab.texts(css(".classes .entry > :not(.bar)")) == ["West", "2 of 2", "East", "1 of 3"]
  expect tab.texts(css(".misses .entry > :not(.bar)")) == [
    "Q5",
    "3 of 3 who sat Physics missed it, against a usual 2: 1 blank, 2 wrong (1 chose B)",
    "Q2",
    "2 of 3 who sat Physics missed it, against a usual 2: 0 blank, 2 wrong (2 chose C)",
    "Q6",
    "1 of 2 who sat Maths missed it, against a usual 1: 0 blank, 1 wrong (1 chose A)",
  ]
  expect tab.attribute(css(".misses .entry:last-of-type .wrong"), "style") == "width: 50%;"
}

test "a subject of one question can't be judged" {
  tab = open_file(two_subjects.replace(subject_row, "subject,,Physics,,,,,Maths"))
  tab.click("Q6: Can't be judged")
  expect tab.texts(css(".option .count")) == ["2", "1", "0", "0", "0"]
}

test "a small subject gets the warning about chance, however large the exam" {
  top = "N,C,1,2\nSubject,,Art,Law\nKey,,A,A{"\nUma,,A,A".repeat(99)}"
  warning = "With under 100 students in a subject, chance alone can flag a question."
  expect open_file("{top}\nJai,,A,").is_visible(warning)
  expect not open_file("{top}\nJai,,A,A").is_visible(warning)
}

test "a bad Subject row is refused, and the open exam keeps its corrections" {
  tab = open_file(two_subjects)
  for button in ["Key A", "Apply", "Rank list"] { tab.click(button) }
  before = tab.screen()
  lines = two_subjects.lines()
  for (text, reason) in [
    (
      two_subjects.replace(subject_row, "Subject,,,Physics,Maths,,Physics,Maths"),
      "Line 2: question 1 has no subject.",
    ),
    (
      "{without_subjects(two_subjects)}\n{subject_row}",
      "Line 10: the Subject row goes after the headings, just above or just below the key.",
    ),
    ([0, 1, 2, 5, 9].map(at => lines[at]).join("\n"), "Nobody answered a question in Maths."),
  ] {
    drop_sheets(tab, text)
    expect tab.texts(css("dialog .danger")) == [reason]
    tab.click("Close")
    expect tab.screen() == before
  }
}

test "a Subject row that starts one column early is refused, and opens once it's moved along" {
  early = """
    Name,Class,Q1,Q2,Q3,Q4
    Subject,Physics,Physics,Maths,Maths,
    Key,,A,B,C,D
    Asha,East,A,B,C,D
    Ravi,East,A,B,A,A
    """
  tab = open_quiz()
  before = tab.screen()
  drop_sheets(tab, early)
  expect tab.texts(css("dialog .danger"))
    == ["Line 2: the subjects start in the third column, since the second is for the class."]
  tab.click("Close")
  expect tab.screen() == before

  drop_sheets(tab, early.replace("Physics,Physics,Maths,Maths,", ",Physics,Physics,Maths,Maths"))
  for button in ["Rank list", "Ravi"] { tab.click(button) }
  expect tab.texts(css("dialog dl div > *")) == ["Physics", "8", "Rank 1", "Maths", "−2", "Rank 2"]
}

test "the dialog explains the Subject row" {
  tab = open_quiz()
  tab.click("Open sheets")
  expect tab.has_text(css("dialog"), "The Subject row is optional")
  expect tab.has_text(css("dialog pre"), "Subject,,Physics,,Maths")
}

test "a subject narrows the counts, the scatter, the bubbles and the arrows" {
  tab = open_file(two_subjects)
  expect tab.texts(css(".subjects button")) == ["Whole paper 1", "Physics 0", "Maths 1"]
  expect place(tab) == ["Whole paper 1", "6"]
  tab.click("Q4: Sound")
  tab.click("Maths: 1 to look into")
  expect tab.texts(css(".exam-summary"))
    == ["quiz.csv · Maths · 4 students · 3 absent · 3 questions · 1 to look into"]
  expect tab.texts(css(".strip button")) == ["3", "4", "6"]
  expect tab.texts(css(".dot")) == ["3", "4", "6 Two answers?"]
  for (arrow, number) in [("Next", "6"), ("Next", "3"), ("Previous", "6"), ("Previous", "4")] {
    tab.click("{arrow} question")
    expect place(tab) == ["Maths 1", number]
  }

  choose_subject(tab, "Physics")
  expect place(tab) == ["Physics 0", "1"]
  expect tab.texts(css(".exam-summary"))
    == ["quiz.csv · Physics · 5 students · 2 absent · 3 questions · none flagged"]
  choose_subject(tab, "Maths")
  expect place(tab) == ["Maths 1", "6"]
  choose_subject(tab, "Whole paper")
  tab.click("Next question")
  expect place(tab) == ["Whole paper 1", "1"]
}

test "a list leads to another subject's question, and switches to it unless on the whole paper" {
  (chosen, reached) = each(("Physics", "Maths"), ("Whole paper", "Whole paper"))
  tab = open_file(two_subjects)
  choose_subject(tab, chosen)
  open_question(tab, 1)
  tab.click(css(".option.answer-b"))
  expect tab.texts(css(".misses .title")) == ["Q5", "Q2", "Q6"]
  tab.click(css(".misses .entry:last-of-type"))
  expect place(tab) == ["{reached} 1", "6"]

  for button in ["Drop it", "Apply", "Rank list"] { tab.click(button) }
  choose_subject(tab, chosen)
  tab.click("Question 6")
  expect place(tab) == ["{reached} 0", "6"]
}

test "an exam opens on the whole paper, even if it was open already, or another tab opens it" {
  (tab, other) = (open_file(two_subjects), open_tab("/"))
  choose_subject(tab, "Maths")
  expect place(other) == ["Whole paper 1", "6"]
  match each(0..3) {
    0 => tab.reload()
    1 => drop_sheets(tab, two_subjects)
    else => drop_sheets(other, two_subjects.replace("Asha", "Usha"))
  }

  expect place(tab) == ["Whole paper 1", "6"]
}

test "a tab that's on a subject follows another to an exam that has none" {
  tab = open_file(two_subjects)
  choose_subject(tab, "Maths")
  _ = open_quiz()
  expect tab.texts(css(".exam-summary"))
    == ["quiz.csv · 10 students · 4 questions · 2 to look into"]
}

test "a subject has its own rank list and download, with those absent from it last" {
  tab = open_file(two_subjects)
  choose_subject(tab, "Maths")
  tab.click("Rank list")
  expect tab.is_visible("Where everyone stands in Maths")
  expect table_rows(tab) == [
    "Meena | West | 1 | 1 | – | 12 | 3 | 0 | 0",
    "Zoya | West | 2 | 2 | – | 7 | 2 | 1 | 0",
    "Asha | East | 3 | 3 | – | 2 | 1 | 2 | 0",
    "Dev | East | 4 | 4 | – | −2 | 0 | 2 | 1",
    "Om | West | Absent |  |  |  |  |  | ",
    "Ravi | East | Absent |  |  |  |  |  | ",
    "Isha | East | Absent |  |  |  |  |  | ",
  ]
  expect download_ranks(tab) == [
    nine_headings,
    "Meena,West,1,12,3,0,0,1,12",
    "Zoya,West,2,7,2,1,0,2,7",
    "Asha,East,3,2,1,2,0,3,2",
    "Dev,East,4,-2,0,2,1,4,-2",
    "Om,West,Absent,,,,,,",
    "Ravi,East,Absent,,,,,,",
    "Isha,East,Absent,,,,,,",
  ]
  expect tab.downloads().last()?.name == "ranks-Maths.csv"
  tab.click("Meena")
  expect tab.texts(css("dialog h2")) == ["Meena"]
}

test "those absent from one subject and those absent from all keep the file's order" {
  tab = open_file("N,C,1,2\nSubject,,Art,Law\nKey,,A,A\nZed,,A,\nOm,,,\nTop,,A,A\nAbe,,B,\nKim,,,")
  choose_subject(tab, "Law")
  tab.click("Rank list")
  expect listed_names(tab) == ["Top", "Zed", "Om", "Abe", "Kim"]
}

test "a preview follows the choice, and a correction leaves the other subject alone" {
  tab = open_file(two_subjects)
  tab.click("Rank list")
  at_first = download_ranks(tab)
  choose_subject(tab, "Physics")
  physics = download_ranks(tab)

  tab.click("Questions")
  choose_subject(tab, "Maths")
  tab.click("Key A")
  expect tab.texts(css("#correction .scope")) == ["Scores and ranks are for Maths alone."]
  expect tab.texts(css("#rank-summary dd"))[..3] == ["2", "1", "1"]
  choose_subject(tab, "Whole paper")
  expect tab.count(css("#correction .scope")) == 0
  expect tab.texts(css("#rank-summary dd"))[..3] == ["1", "1", "4"]
  tab.click("Apply")
  choose_subject(tab, "Maths")
  expect table_rows(tab) == [
    "Zoya | West | 1 | 2 | ▲ 1 | 7 → 12",
    "Asha | East | 2 | 3 | ▲ 1 | 2 → 7",
    "Meena | West | 2 | 1 | ▼ 1 | 12 → 7",
  ]

  tab.click("Rank list")
  expect download_ranks(tab)[1..5] == [
    "Zoya,West,1,12,3,0,0,2,7",
    "Asha,East,2,7,2,1,0,3,2",
    "Meena,West,2,7,2,1,0,1,12",
    "Dev,East,4,-2,0,2,1,4,-2",
  ]
  choose_subject(tab, "Physics")
  expect download_ranks(tab) == physics
  for button in ["Questions", "Q5: Sound"] { tab.click(button) }
  expect tab.texts(css("#question dd"))[3] == "0.97"

  tab.reload()
  choose_subject(tab, "Physics")
  for button in ["Rank list", "Undo all"] { tab.click(button) }
  expect tab.is_visible("All scores go back to what the printed key gives, in every subject.")
  tab.click("Undo them")
  choose_subject(tab, "Whole paper")
  expect download_ranks(tab) == at_first
}

// Returns each downloaded name, with its rank and score.
fn standings(tab: BrowserTab) -> List<Text> {
  download_rows(tab).map(line => {
    cells = line.split(',').list()
    "{cells[0]} {cells[2]} {cells[3]}"
  })
}

test "dropping a whole subject makes nobody absent from it" {
  tab = open_file(two_subjects)
  choose_subject(tab, "Maths")
  for _ in 0..3 {
    for button in ["Drop it", "Apply", "Next question"] { tab.click(button) }
  }

  tab.click("Rank list")
  expect standings(tab) == [
    "Asha 1 0", "Meena 1 0", "Zoya 1 0", "Dev 1 0", "Om Absent ", "Ravi Absent ", "Isha Absent ",
  ]
  choose_subject(tab, "Whole paper")
  expect standings(tab)
    == ["Asha 1 12", "Ravi 1 12", "Zoya 3 3", "Dev 4 0", "Meena 5 -3", "Isha 5 -3", "Om Absent "]
}

test "the whole paper's rank list and download have every subject's figures" {
  key_row = "Key,,A,B,C,D,A,B"
  swapped = two_subjects.replace("{subject_row}\n{key_row}", "{key_row}\n{subject_row}")
  expect swapped != two_subjects
  tab = open_file(each(two_subjects, swapped))
  tab.click("Rank list")
  expect download_ranks(tab) == [
    "{nine_headings},Physics score,Physics rank,Maths score,Maths rank",
    "Asha,East,1,14,4,2,0,1,14,12,1,2,3",
    "Ravi,East,2,12,3,0,3,2,12,12,1,,Absent",
    "Zoya,West,3,10,3,2,1,3,10,3,3,7,2",
    "Meena,West,4,9,3,3,0,4,9,-3,4,12,1",
    "Dev,East,5,-2,0,2,4,5,-2,,Absent,-2,4",
    "Isha,East,6,-3,0,3,3,6,-3,-3,4,,Absent",
    "Om,West,Absent,,,,,,,,,,",
  ]
  expect tab.texts(css("thead th"))[9..] == ["Physics", "Maths"]
  expect table_rows(tab) == [
    "Asha | East | 1 | 1 | – | 14 | 4 | 2 | 0 | 12 | 2",
    "Ravi | East | 2 | 2 | – | 12 | 3 | 0 | 3 | 12 | Absent",
    "Zoya | West | 3 | 3 | – | 10 | 3 | 2 | 1 | 3 | 7",
    "Meena | West | 4 | 4 | – | 9 | 3 | 3 | 0 | −3 | 12",
    "Dev | East | 5 | 5 | – | −2 | 0 | 2 | 4 | Absent | −2",
    "Isha | East | 6 | 6 | – | −3 | 0 | 3 | 3 | −3 | Absent",
    "Om | West | Absent |  |  |  |  |  |  |  | ",
  ]
}

test "a correction reaches a subject's figures in the rank list, the download and a sheet" {
  tab = open_file(two_subjects)
  for button in ["Key A", "Apply", "Rank list"] { tab.click(button) }
  expect table_rows(tab)[1] == "Zoya | West | 2 | 3 | ▲ 1 | 10 → 15 | 4 | 1 | 1 | 3 | 7 → 12"
  expect download_ranks(tab)[2] == "Zoya,West,2,15,4,1,1,3,10,3,3,12,1"
  tab.click("Ravi")
  expect tab.texts(css("dialog dl div > *")) == ["Physics", "12", "Rank 1", "Maths", "Absent"]
  tab.press("escape")
  choose_subject(tab, each("Whole paper", "Maths"))
  tab.click("Zoya")
  expect tab.texts(css("dialog dl div > *"))
    == ["Physics", "3", "Rank 3", "Maths", "7 → 12", "Rank 2 → 1"]
}

test "a subject that would run as a formula gets an apostrophe in the download's headings" {
  tab = open_file("N,C,1\nSubject,,=1+1\nKey,,A\nUma,,A")
  tab.click("Rank list")
  expect download_ranks(tab)[0] == "{nine_headings},'=1+1 score,'=1+1 rank"
}

test "three subjects fit the rank list on a laptop, and a long name doesn't spill on a phone" {
  tab = open_tab("/")
  tab.resize(1280, 800)
  for button in ["Key D", "Apply", "Rank list"] { tab.click(button) }
  (last, card) = (tab.bounding_box(css("th:last-child")), tab.bounding_box(css(".results")))
  expect last.x + last.width <= card.x + card.width - 10.0

  long = "W".repeat(70)
  for button in ["Undo all", "Undo them"] { tab.click(button) }
  drop_sheets(tab, two_subjects.replace("Maths", long))
  tab.resize(360, 740)
  choose_subject(tab, long)
  for target in ["Questions", "Q4: Sound", css(".option.answer-a"), "Key A", "Rank list"] {
    tab.click(target)
    expect not tab.overflows_horizontally(css("html"))
  }
}
