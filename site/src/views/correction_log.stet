// Every correction that's been applied, oldest first.
import widgets/dialog
import ../session
import ./words { correction_name }

action ask_to_undo_all() {
  skip if running

  seen = copy session.current
  reach = if session.exam.subjects.is_empty() { "" } else { ", in every subject" }
  is_sure = await dialog.confirm(
    "Undo every correction?",
    detail: "All scores go back to what the printed key gives{reach}.",
    accept: "Undo them",
    is_destructive: true,
  )
  if is_sure { session.undo_all(seen) }
}

// An earlier version could save a correction from a longer paper, which still has to be listed.
fn number_of(question: Size) -> Int {
  session.exam.questions.get(question)?.number else (question + 1)
}

pub view CorrectionLog(on.open: Size) {
  live corrections = session.decided.corrections

  <section class="card stack log" aria-label="Corrections" tabindex="-1">
    <h2>"Corrections"</h2>
    if @corrections.is_empty() {
      <p class="muted">"None yet. Rekey or drop a question, and it will be listed here."</p>
    } else {
      <ul class="list">
        for at, correction in @corrections key at {
          title = "Question {number_of(correction.question)}"
          <li>
            <div>
              <button class="link" on.click={on.open(correction.question)}>{title}</button>
              <small>{correction_name(correction.ruling, session.decided.follows_drop(at))}</small>
            </div>
            if session.decided.latest_for(correction.question) == at {
              // The second click of a double click would land on the next correction.
              <button
                class="small"
                aria-label="Undo {title}"
                on.click={if event.click_count <= 1 { session.undo(correction.question) }}
              >
                "Undo"
              </button>
            } else {
              <span class="note">"Replaced"</span>
            }
          </li>
        }
      </ul>
      <button on.click={ask_to_undo_all()}>"Undo all"</button>
    }
  </section>
}
