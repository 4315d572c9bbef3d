import test_tabs { BrowserTab, css, open_blank_tab, open_tab, role }
import ./views/exams { quiz }
import ./views/helpers { drop_sheets, open_quiz, table_rows }

with test_tabs

fn open_saved(text: Str) -> BrowserTab {
  tab = open_tab("/")
  tab.store(:unsent, key, text)
  tab.reload()
  tab
}

// A test can't kill the browser, and this is the one area that Stet restores after that.
test "a correction is saved where it outlasts a crash" {
  tab = open_quiz()
  for button in ["Key C", "Apply"] { tab.click(button) }
  kept = read_saved(tab.stored(:unsent, key) else "")
  expect kept?.decided.corrections.size == 1
}

test "what an earlier version saved is moved, and never replaces newer work" {
  older = `{"sheets":{"name":"old.csv","text":"N,C,1\nKey,,A\nAda,,B"},"decided":{"scheme":"plain","corrections":[{"question":0,"ruling":{"accepted":["b"],"is_dropped":false}}]}}`
  tab = open_blank_tab()
  tab.store(:local, key, older)
  tab.visit("/")
  expect tab.has_text(css(".exam-summary"), "old.csv") and tab.stored(:local, key) is none
  expect tab.texts(css(".option .filled")) == ["B"]

  tab.click("Undo")
  tab.store(:local, key, older)
  tab.reload()
  expect tab.texts(css(".option .filled")) == ["A"]
}

test "a correction that was saved before headings counted stays on its column" {
  older = `{"sheets":{"name":"old.csv","text":"N,C,Q2,Q1\nKey,,A,A\nAda,,B,C"},"decided":{"corrections":[{"question":0,"ruling":{"accepted":["b"]}}]}}`
  tab = open_saved(older)
  tab.click("Rank list")
  expect tab.texts(css(".log li div > *")) == ["Question 2", "Rekey to B"]
  expect table_rows(tab) == ["Ada | No class | 1 | 1 | – | −2 → 3 | 1 | 1 | 0"]
}

test "a correction that an earlier version saved past the paper's end can still be undone" {
  older = `{"sheets":{"name":"old.csv","text":"N,C,Q31\nKey,,A\nAda,,B"},"decided":{"corrections":[{"question":8,"ruling":{"accepted":["b"]}}]}}`
  tab = open_saved(older)
  for button in ["Rank list", "Undo Question 9"] { tab.click(button) }
  expect tab.is_visible("None yet. Rekey or drop a question, and it will be listed here.")
}

test "work that was saved with a student named Subject still opens" {
  older = `{"sheets":{"name":"old.csv","text":"N,C,1\nKey,,A\nAda,,B\nSubject,,A"},"decided":{"corrections":[{"question":0,"ruling":{"accepted":["b"]}}]}}`
  tab = open_saved(older)
  tab.click("Rank list")
  expect table_rows(tab) == [
    "Ada | No class | 1 | 2 | ▲ 1 | −1 → 4 | 1 | 0 | 0",
    "Subject | No class | 2 | 1 | ▼ 1 | 4 → −1 | 0 | 1 | 0",
  ]
}

test "work that was saved with a Subject row one column early opens as it did" {
  older = `{"sheets":{"name":"old.csv","text":"N,C,1,2,3,4\nSubject,Physics,Physics,Maths,Maths,\nKey,,A,B,C,D\nRavi,East,A,B,A,A"},"decided":{"corrections":[{"question":3,"ruling":{"accepted":["a"]}}]}}`
  tab = open_saved(older)
  tab.click("Rank list")
  expect tab.texts(css("thead th"))[9..] == ["Physics", "Maths"]
  expect table_rows(tab) == ["Ravi | East | 1 | 1 | – | 6 → 11 | 3 | 1 | 0 | 4 | 2 → 7"]
  tab.click("Undo Question 4")
  tab.reload()
  tab.click("Rank list")
  expect table_rows(tab) == ["Ravi | East | 1 | 1 | – | 6 | 2 | 2 | 0 | 4 | 2"]
}

test "saved work that can't be read gives way to the made-up exam, and the page says so" {
  damaged = each(
    `{"sheets":{"name":"x.csv","text":"x"}}`,
    `{"sheets":{"name":"x.csv","text":"N,C,1\nKey,,A\nOm,West,"}}`,
    `{"decided":{"corrections":[{"question":0,"ruling":{"accepted":[]}}]}}`,
    `{"decided":{"scheme":"five_minus_two"}}`,
    `{"decided":`,
  )
  tab = open_saved(damaged)
  expect tab.has_text(css(".exam-summary"), "600 students")
  expect tab.texts(role(:alert))
    == ["The work that was saved in this browser can't be read, so this is the made-up exam."]
  drop_sheets(tab, quiz)
  expect tab.texts(role(:alert)) == []
}

test "a tab that's on a late question follows another to a shorter paper" {
  first = open_tab("/")
  _ = open_quiz()
  expect first.texts(css("#question h2")) == ["Question 1"]
}

test "a tab that hasn't heard of another exam doesn't give it a correction" {
  (tab, other) = (open_tab("/"), open_tab("/", browser: "other"))
  drop_sheets(other, quiz)
  for button in ["Q2: Sound", "Key A"] { tab.click(button) }
  tab.store(:unsent, key, other.stored(:unsent, key), is_heard: false)
  tab.click("Apply")
  tab.click("Rank list")
  expect tab.has_text(css(".exam-summary"), "10 students")
  expect tab.texts(css(".log small")) == []
}

test "a yes to Undo all doesn't reach an exam that was opened after the question" {
  (tab, other) = (open_quiz(), open_tab("/"))
  for button in ["Key C", "Apply", "Rank list", "Undo all"] { tab.click(button) }
  other.click("Undo")
  drop_sheets(other, quiz.replace("Ada", "Amy"))
  for button in ["Key B", "Apply"] { other.click(button) }
  tab.click("Undo them")
  expect tab.texts(css(".log small")) == ["Rekey to B"]
}

// Every way that a teacher can change what's saved.
type Step = correct | undo | undo_from_log | undo_all | mark_by | open_file | open_made_up

fn take_step(tab: BrowserTab, step: Step) {
  match step {
    :correct => for button in ["Drop it", "Apply"] { tab.click(button) }
    :undo => tab.click("Undo")
    :undo_from_log => for button in ["Rank list", "Undo Question 1"] { tab.click(button) }
    :undo_all => for button in ["Rank list", "Undo all", "Undo them"] { tab.click(button) }
    :mark_by => tab.type("Marking", "+1 right, no penalty")
    :open_file => {
      drop_sheets(tab, quiz.replace("Jo", "Joy"))
      tab.click("Discard them")
    }
    :open_made_up => for button in ["Open sheets", "Use the made-up exam", "Discard them"] {
      tab.click(button)
    }
  }
}

test "no step changes work that its tab hasn't shown" {
  set_time_limit(120s)
  (tab, other) = (open_quiz(), open_tab("/", browser: "other"))
  for button in ["Key C", "Apply"] { tab.click(button) }
  drop_sheets(other, each(quiz, quiz.replace("Ada", "Amy")))
  for button in ["Key B", "Apply"] { other.click(button) }
  tab.store(:unsent, key, other.stored(:unsent, key), is_heard: false)

  take_step(tab, Step.all[each(0..Step.all.size)])
  expect tab.stored(:unsent, key) == other.stored(:unsent, key)
  expect tab.has_text(css("body"), "That wasn't done, because another tab had changed the exam.")
  expect tab.value("Marking") == other.value("Marking")
  tab.click("Rank list")
  expect tab.texts(css(".log small")) == ["Rekey to B"]
}
