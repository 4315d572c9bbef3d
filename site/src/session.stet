// The exam that's open, what's been decided about it, and all that follows from those two.
import json { Json }
import storage
import widgets/toasts
import ./rules/analysis { analyze }
import ./rules/decisions { Correction, Decisions }
import ./rules/exam { Exam }
import ./rules/marking { Scheme }
import ./rules/sheets/reader { read_exam }
import ./rules/sheets/saved { read_saved_exam }
import ./sample/sitting { made_up_exam }

const overtaken =
  "That wasn't done, because another tab had changed the exam. Check it and try again."

pub data SheetsFile { name: Text, text: Text }

// The two are saved together, so that one exam can never get another's corrections. With no file,
// the exam is the made-up one.
pub type Saved { sheets: SheetsFile? = none, decided: Decisions = Decisions {} }
Saved is Json

const key = "questions-that-misfire"

// A browser that's killed can lose a minute of saves from any other area.
live saved = storage.slot(key, Saved {}, from_text: read_saved, area: :unsent)

task on_opening { move_older_save() }

// A step that waits for a yes takes this first, and passes it back as `seen`.
pub live current = @saved.value
pub live is_unreadable = @saved.is_unreadable
pub live sheets = @current.sheets
pub live decided = @current.decided
pub live exam = exam_in(@sheets) else panic("sheets are checked as they're saved and loaded")

pub live marked = @decided.mark(@exam)
pub live analyses = List.filled_by(@exam.questions.size, question => analyze(@marked, question))

fn exam_in(file: SheetsFile?) -> Exam? {
  given = file else return made_up_exam()
  read_saved_exam(given.text) catch _ { return none }
}

fn read_saved(text: Str) -> Saved? {
  found = try json.try_decode<Saved>(text)
  if exam_in(found.sheets) is none { none } else { found }
}

// Earlier versions of the page saved in `:local`.
fn move_older_save() {
  text = Storage.get(:local, key) else return
  if Storage.get(:unsent, key) is not none { return }

  // There may not be room for two copies.
  _ = Storage.set(:local, key, none)
  if not Storage.set(:unsent, key, text) { _ = Storage.set(:local, key, text) }
}

// Says that a step loses more of a teacher's corrections than one Undo would.
pub spec fn discards_work(seen: Saved, next: Saved) -> Bool {
  made = seen.decided.corrections
  if next.sheets == seen.sheets {
    next.decided.corrections.size < made.size - 1
  } else {
    not made.is_empty()
  }
}

// Every step is saved here. It was chosen by looking at `seen`, so it's refused if another tab has
// saved anything else since.
fn save(seen: Saved, next: Saved) {
  is_saved = @saved.change(it => {
    if it != seen { return false }
    it = copy next
    true
  })

  if not is_saved { toasts.show(overtaken, kind: :warning, duration: 15s) }
}

fn decide(seen: Saved, next: Decisions) { save(seen, Saved { ..seen, decided: next }) }

// Starts afresh on these sheets, or with none on the made-up exam. It fails and changes nothing if
// they can't be read.
pub fn open_exam(seen: Saved, file: SheetsFile?) {
  if file is some(given) { _ = read_exam(given.text) }
  save(seen, Saved { sheets: file, decided: seen.decided.as_printed() })
}

pub fn set_scheme(scheme: Scheme) { decide(@current, Decisions { ..@decided, scheme }) }

pub fn correct(correction: Correction) { decide(@current, @decided.corrected(correction)) }

pub fn undo(question: Size) { decide(@current, @decided.undone(question)) }

pub fn undo_all(seen: Saved) { decide(seen, seen.decided.as_printed()) }

// What's saved reads back the same, so a reload changes no score.
pub proof fn saved_reads_back(file: SheetsFile?, made: Decisions) {
  spec written = Saved { sheets: file, decided: made }
  claim json.try_decode<Saved>(json.encode(written)) == written
}
