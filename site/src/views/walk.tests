// Takes two tabs through a series of corrections, and compares what they show with the plain model.
// One tab stays on the questions, and the other on the rank list.
import csv
import random
import test_tabs { BrowserTab, css, open_tab }
import ../rules/marking { Choice }
import ../rules/model { Marking, Model, Sheet }
import ./exams { quiz }
import ./helpers { open_question, open_quiz, table_rows }

with test_tabs

type Place = Int where 0 <= it < 4

table Scheme | label: Str             | reward: Int | penalty: Int {
  plain      | "+1 right, no penalty" | 1           | 0
  four       | "+4 right, −1 wrong"   | 4           | 1
  three      | "+3 right, −1 wrong"   | 3           | 1
}

type Step =
  | rekey(Place, Choice)
  | toggle_extra(Place, Choice)
  | toggle_drop(Place)
  | undo(Place)
  | undo_from_log(Place)
  | undo_all
  | mark_by(Scheme)
  | reload

fn quiz_model() -> Model {
  rows = csv.rows(quiz, ',') catch _ { panic("the quiz is valid CSV") }
  Model(
    rows[1][2..].join(""),
    rows[2..].map(row => Sheet { name: row[0], class_name: row[1], answers: row[2..].join("") }),
  )
}

fn signed(number: Int) -> Text { "{number}".replace("-", "−") }

fn row_text(student: Int, was: Model, now: Model) -> Text {
  (sheet, places) = (now.sheets[student], was.rank(student) - now.rank(student))
  move = if places > 0 { "▲ {places}" } else if places < 0 { "▼ {-places}" } else { "–" }
  (old_total, total) = (signed(was.total(student)), signed(now.total(student)))
  score = if old_total == total { total } else { "{old_total} → {total}" }
  "{sheet.name} | {sheet.class_name} | {now.rank(student)} | {was.rank(student)} | {move} | {score}"
}

fn by_rank(model: Model) -> List<Int> { model.students().sorted_by(student => model.rank(student)) }

// Says what each of a question's corrections did to the marking under it, oldest first.
fn deeds(pile: [Marking]) -> List<Text> {
  List.filled_by(pile.size - 1, at => {
    (was, now) = (pile[at], pile[at + 1])
    keys = List.filled_by(now.letters.size, place => now.letters[place..place + 1]).join(" or ")
    if now.is_dropped { return "Drop the question" }
    if was.is_dropped { return "Bring it back, keyed {keys}" }
    if now.letters.size == 1 { "Rekey to {keys}" } else { "Accept {keys}" }
  })
}

fn expect_banner(tab: BrowserTab, title: Str, pile: [Marking]) {
  deed = deeds(pile).last() else panic("the question has a correction")
  expect tab.texts(css("#correction .banner p"))[0].starts_with("{title}: {deed}. ")
}

fn expect_log(tab: BrowserTab, model: Model) {
  entries = tab.texts(css(".log li div > *")).chunks(2).map(entry => entry.join(": "))
  expect entries.sorted_by(entry => "{entry.cut(':').0}") == model.questions()
    .flat_map(at => deeds(model.piles[at]).map(deed => "Question {at + 1}: {deed}"))
}

fn expect_movers(tab: BrowserTab, was: Model, now: Model) {
  movers = by_rank(now).filter(student => was.rank(student) != now.rank(student))
  if movers.is_empty() {
    expect tab.is_visible("Nobody's rank changes.")
  } else {
    expect table_rows(tab) == movers.map(student => row_text(student, was, now))
  }

  risers = movers.count(student => now.rank(student) < was.rank(student))
  expect tab.texts(css("#rank-summary dd"))[..3]
    == ["{risers}", "{movers.size - risers}", "{now.sheets.size - movers.size}"]
}

fn expect_rank_list(tab: BrowserTab, model: Model) {
  var printed = copy model
  printed.undo_all()
  expect table_rows(tab) == by_rank(model).map(student => {
    (right, wrong, blank) = model.counts(model.counted().map(question => (student, question)))
    "{row_text(student, printed, model)} | {right} | {wrong} | {blank}"
  })
}

// Reads back a question's figures and two of its curves.
fn expect_evidence(tab: BrowserTab, model: Model, question: Int) {
  open_question(tab, question + 1)
  (right, wrong, blank) = model.counts(model.students().map(student => (student, question)))
  separation = model.separation(question)?.to_fixed(2) else "–"
  expect tab.texts(css("#question dd")) == [
    "{10 * right}%",
    "{10 * wrong}%",
    "{10 * blank}%",
    separation.replace("-0.00", "0.00").replace("-", "−"),
  ]

  fifths = List
    .filled_by(5, fifth => model.in_fifth(fifth, [question]))
    .filter(fifth => not fifth.is_empty())
  for (line, answer) in [("a", "A"), ("blank", "-")] {
    for at, fifth in fifths {
      tip = tab.attribute(css(".curve.answer-{line} circle:nth-of-type({at + 1})"), "aria-label")
        else ""
      expect tip.contains(": {model.who_gave(fifth, question, answer).size} of {fifth.size} (")
    }
  }
}

// Reads back what else was missed by those who left a question blank.
fn expect_misses(tab: BrowserTab, model: Model, question: Int) {
  tab.click(css(".option.answer-blank"))
  (titles, notes) = (tab.texts(css(".misses .title")), tab.texts(css(".misses .entry .note")))
  group = model.who_gave(model.students(), question, "-")
  missed = model.counted()
    .filter(other => other != question and group.any(at => not model.is_right(at, other)))
  expect titles.sorted() == missed.map(other => "Q{other + 1}")

  for other in missed {
    (_, wrong, blank) = model.counts(group.map(student => (student, other)))
    usual = model.usual_misses(group, question, other).to_fixed(0)
    note = notes[titles.find("Q{other + 1}") else panic("it's among the titles")]
    expect note.starts_with(
      "{wrong + blank} missed it, against a usual {usual}: {blank} blank, {wrong} wrong"
    )
  }
}

// Presses a button that proposes a marking, and applies that if it's any different.
fn correct(tab: BrowserTab, button: Str, edit model: Model, question: Int, marking: Marking) {
  was = copy model
  open_question(tab, question + 1)
  tab.click(button)
  in_force = model.marking(question)
  if marking.is_dropped == in_force.is_dropped
      and marking.letters.bytes.sorted() == in_force.letters.bytes.sorted() {
    expect not tab.is_visible("Apply")
    return
  }

  model.piles[question].push(marking)
  expect_banner(tab, "Preview", model.piles[question])
  expect_movers(tab, was, model)
  tab.click("Apply")
  expect_banner(tab, "Applied", model.piles[question])
  expect_movers(tab, was, model)
}

fn take_step(step: Step, bench: BrowserTab, list: BrowserTab, edit model: Model) {
  match step {
    :rekey(question, choice) => correct(
      bench,
      "Key {choice.letter}",
      edit model,
      question,
      Marking { letters: choice.letter },
    )
    :toggle_extra(question, choice) => {
      Marking { letters, is_dropped } = copy model.marking(question)
      if is_dropped or letters.starts_with(choice.letter) { return }
      toggled = if letters.contains(choice.letter) {
        letters.replace(choice.letter, "")
      } else {
        letters + choice.letter
      }

      correct(bench, "Also accept {choice.letter}", edit model, question, Marking {
        letters: toggled,
      })
    }
    :toggle_drop(question) => {
      Marking { letters, is_dropped } = copy model.marking(question)
      correct(bench, "Drop it", edit model, question, Marking {
        letters,
        is_dropped: not is_dropped,
      })
    }
    :undo(question) => if model.piles[question].size > 1 {
      open_question(bench, question + 1)
      expect_banner(bench, "Applied", model.piles[question])
      was = copy model
      model.undo(question)
      expect_movers(bench, model, was)
      bench.click("Undo")
    }
    :undo_from_log(question) => if model.piles[question].size > 1 {
      list.click("Undo Question {question + 1}")
      model.undo(question)
    }
    :undo_all => if model.piles.any(pile => pile.size > 1) {
      list.click("Undo all")
      list.click("Undo them")
      model.undo_all()
    }
    :mark_by(scheme) => {
      list.type("Marking", scheme.label)
      (model.reward, model.penalty) = (scheme.reward, scheme.penalty)
    }
    :reload => bench.reload()
  }
}

fn walk(steps: [Step]) {
  (bench, list) = (open_quiz(), open_tab("/"))
  list.click("Rank list")
  var model = quiz_model()
  for step in steps {
    take_step(step, bench, list, edit model)
    expect_rank_list(list, model)
    expect_log(list, model)
  }

  for question in model.questions() {
    expect_evidence(bench, model, question)
    expect_misses(bench, model, question)
  }
}

test "every kind of step leaves both tabs showing what the model does" {
  set_time_limit(180s)
  walk([
    :rekey(1, :c),
    :mark_by(:plain),
    :toggle_drop(2),
    :undo_all,
    :rekey(0, :c),
    :toggle_extra(3, :a),
    :mark_by(:three),
    :toggle_drop(0),
    :reload,
    :rekey(2, :a),
    :undo(0),
    :toggle_drop(1),
    :undo_from_log(2),
  ])
}

test "however a drop ends, both tabs say what each correction did" {
  set_time_limit(180s)
  walk([
    :toggle_drop(0),
    :rekey(1, :c),
    :rekey(0, :c),
    :toggle_extra(0, :b),
    :toggle_drop(0),
    :toggle_drop(1),
    :toggle_drop(0),
    :undo(0),
    :rekey(0, :a),
    :rekey(0, :d),
  ])
}

// A walk takes seconds in Chromium, so this has a few seeds in place of generated steps.
test "random steps leave both tabs showing what the model does" {
  set_time_limit(180s)
  var rng = random.new(each(1, 2, 3, 4))
  var steps = List<Step>()
  for _ in 0..16 {
    (question, choice) = (Place(rng.below(4)), Choice.all[rng.below(4)])
    steps.push(match rng.below(12) {
      0..=2 => :rekey(question, choice)
      3 | 4 => :toggle_extra(question, choice)
      5 | 6 => :toggle_drop(question)
      7 => :undo(question)
      8 => :undo_from_log(question)
      9 => :mark_by(Scheme.all[rng.below(3)])
      10 => :undo_all
      else => :reload
    })
  }

  walk(steps)
}
