// Where a teacher swaps the made-up exam for one of their own.
import browser
import uploads
import widgets/dialog
import ../focus
import ../rules/sheets/reader { read_exam }
import ../rules/sheets/rows { Unreadable }
import ../rules/sheets/writer { write_exam }
import ../sample/sitting { made_up_exam }
import ../session { SheetsFile }

// The file is kept in the browser's storage, which holds about 5 MB.
const max_megabytes = 2

const example = """
  Name,Class,Q1,Q2,Q3
  Subject,,Physics,,Maths
  Key,,B,C,A
  Uma Rao,Curie,B,,D
  Jai Sen,Euler,B,C,A
  """

fn read_file(file: File) -> SheetsFile {
  if Files.size(file) > max_megabytes * 1_000_000 {
    fail Unreadable { reason: "That file is over {max_megabytes} MB." }
  }

  text = await Files.read_text(file)
    else fail Unreadable { reason: "That isn't UTF-8 text. Save it as CSV UTF-8." }

  // A bad file is refused before the teacher is asked to give anything up for it.
  _ = read_exam(text)
  SheetsFile { name: Files.name(file), text }
}

// Returns false if the teacher would rather keep their corrections.
fn ask_to_open(file: SheetsFile?) -> Bool {
  seen = copy session.current
  made = session.decided.corrections.size
  if made > 0 {
    is_sure = await dialog.confirm(
      "Discard your {made.with_noun("correction", "corrections")}?",
      detail: "The exam that you open starts from its printed key.",
      accept: "Discard them",
      decline: "Keep them",
      is_destructive: true,
    )
    if not is_sure { return false }
  }

  session.open_exam(seen, file)

  // Even the exam that was open already starts on the whole paper.
  focus.choose_subject(none)
  true
}

pub view SheetsDialog(on.close) {
  var problem: Text? = none

  action open_first(files: List<File>) {
    restart if running

    file = files.first() else return
    @problem = none
    is_open = (await ask_to_open(await read_file(file))) catch e {
      @problem = e.reason
      return
    }

    if is_open { await on.close() }
  }

  <dialog.Dialog aria-label="Open answer sheets" on.close={on.close()}>
    <div class="stack">
      <h2>"Use your own answer sheets"</h2>
      <p>
        "Save a CSV file with headings, then the key, then a row for each student. "
        "An empty cell is a blank answer, and a student with no answers at all is absent. "
        "The file stays in this browser."
      </p>
      <pre>{example}</pre>
      <p>
        "The Subject row is optional, and goes just above or just below the key. "
        "It has each subject judged and ranked on its own, for up to ten subjects. "
        "An empty cell repeats the one on its left, and a student with no answer in a subject is absent from it."
      </p>
      made = session.decided.corrections.size
      if made > 0 {
        <p class="alert warning">
          "Opening another exam discards your {made.with_noun("correction", "corrections")}."
        </p>
      }
      <uploads.DropZone class="empty" on.files={open_first(value)}>
        "Drop a file here, or"
        <uploads.FileButton
          class="primary"
          accept=".csv,text/csv"
          multiple={false}
          on.files={open_first(value)}
        >
          "Choose a file"
        </uploads.FileButton>
      </uploads.DropZone>
      if @problem is some(problem) { <p class="alert danger" role="alert">{problem}</p> }
      <div class="row">
        <button on.click={Files.download(File([write_exam(made_up_exam())], "example-sheets.csv"))}>
          "Download an example"
        </button>
        if session.sheets is not none {
          <button on.click={if await ask_to_open(none) { await on.close() }}>
            "Use the made-up exam"
          </button>
        }
        <button class="ghost end" on.click={on.close()}>"Close"</button>
      </div>
    </div>
  </dialog.Dialog>
}
