import icons { Icon }
import ../rules/marking { Scheme }
import ../rules/verdict { suspects }
import ../session
import ./sheets_dialog { SheetsDialog }
import ./words { scheme_name }

pub view Masthead() {
  var is_opening = false
  live misfires = suspects(session.analyses).size

  <header class="masthead">
    <hgroup>
      <h1>"Questions That " <em>"Misfire"</em></h1>
      <p class="exam-summary">
        "{session.sheets?.name else "A made-up mock exam"} · "
        "{session.exam.students.size.with_noun("student", "students")} · "
        if not session.exam.absent.is_empty() { "{session.exam.absent.size} absent · " }
        "{session.exam.questions.size.with_noun("question", "questions")} · "
        if @misfires == 0 {
          <b class="success">"none flagged"</b>
        } else {
          <b class="danger">"{@misfires} to look into"</b>
        }
      </p>
    </hgroup>
    <div class="row">
      <select
        aria-label="Marking"
        value={session.decided.scheme}
        on.change={session.set_scheme(value)}
      >
        for scheme in Scheme.all {
          <option value={scheme.name}>{scheme_name(scheme)}</option>
        }
      </select>
      <button on.click={@is_opening = true}><Icon name={icons.folder_open}/>"Open sheets"</button>
    </div>
  </header>
  if session.is_unreadable {
    <p class="alert warning" role="alert">
      "The work that was saved in this browser can't be read, so this is the made-up exam."
    </p>
  }
  if @is_opening { <SheetsDialog on.close={@is_opening = false}/> }
}
