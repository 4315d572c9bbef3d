// The exam that's open, what's been decided about it, and all that follows from those two.
import json { Json }
import storage
import ./rules/analysis { analyze }
import ./rules/decisions { Correction, Decisions }
import ./rules/exam { Exam }
import ./rules/marking { Scheme }
import ./rules/sheets_csv { read_exam }
import ./sample/sitting { made_up_exam }

pub data SheetsFile { name: Text, text: Text }

// The two are saved together, so that one exam can never get another's corrections. With no file,
// the exam is the made-up one.
data Saved { sheets: SheetsFile? = none, decided: Decisions = Decisions {} }
Saved is Json

live saved = storage.slot("questions-that-misfire", Saved {}, from_text: read_saved)

pub live is_unreadable = @saved.is_unreadable
pub live sheets = @saved.value.sheets
pub live decided = @saved.value.decided
pub live exam = exam_in(@sheets) else panic("sheets are checked as they're saved and loaded")

pub live marked = @decided.mark(@exam)
pub live analyses = List.filled_by(@exam.questions.size, question => analyze(@marked, question))

fn exam_in(file: SheetsFile?) -> Exam? {
  given = file else return made_up_exam()
  read_exam(given.text) catch _ { return none }
}

fn read_saved(text: Str) -> Saved? {
  found = try json.try_decode<Saved>(text)
  if exam_in(found.sheets) is none { none } else { found }
}

// Starts afresh on these sheets, or fails and changes nothing if they can't be read.
pub fn open_sheets(file: SheetsFile) {
  _ = read_exam(file.text)
  @saved.set(Saved { sheets: file, decided: @decided.as_printed() })
}

pub fn open_made_up() { @saved.set(Saved { decided: @decided.as_printed() }) }

pub fn set_scheme(scheme: Scheme) { @saved.change(it => it.decided.scheme = scheme) }

pub fn correct(correction: Correction) {
  @saved.change(it => it.decided = it.decided.corrected(correction))
}

pub fn undo(question: Size) {
  @saved.change(it => it.decided = it.decided.undone(question))
}

pub fn undo_all() { @saved.change(it => it.decided = it.decided.as_printed()) }

// What's saved reads back the same, so a reload changes no score.
pub proof fn saved_reads_back(file: SheetsFile?, made: Decisions) {
  spec written = Saved { sheets: file, decided: made }
  claim json.try_decode<Saved>(json.encode(written)) == written
}
