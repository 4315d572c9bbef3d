import icons { Icon }
import ../focus
import ../rules/marking { Scheme }
import ../rules/verdict { suspects }
import ../session
import ./sheets_dialog { SheetsDialog }
import ./words { scheme_name }

pub view Masthead() {
  var is_opening = false
  live misfires = suspects(focus.analyses).size
  live sitter_count = focus.subject.map(chosen => session.marked.sittings[chosen].sitters.size)
    else session.exam.students.size
  live absent = session.exam.students.size + session.exam.absent.size - @sitter_count

  <header class="masthead">
    <hgroup>
      <h1>"Questions That " <em>"Misfire"</em></h1>
      <p class="exam-summary">
        "{session.sheets?.name else "A made-up mock exam"} · "
        if focus.subject_name is some(name) { <b>{name}</b> " · " }
        "{@sitter_count.with_noun("student", "students")} · "
        if @absent > 0 { "{@absent} absent · " }
        "{focus.analyses.size.with_noun("question", "questions")} · "
        if @misfires == 0 {
          <b class="success">"none flagged"</b>
        } else {
          <b class="danger">"{@misfires} to look into"</b>
        }
      </p>
    </hgroup>
    <div class="row">
      <select
        aria-label="Marking"
        value={session.decided.scheme}
        on.change={session.set_scheme(value)}
      >
        for scheme in Scheme.all {
          <option value={scheme.name}>{scheme_name(scheme)}</option>
        }
      </select>
      <button on.click={@is_opening = true}><Icon name={icons.folder_open}/>"Open sheets"</button>
    </div>
  </header>
  if not session.exam.subjects.is_empty() {
    <div class="segmented subjects" role="group" aria-label="Subject">
      <SubjectButton choice={none} name="Whole paper"/>
      for subject, name in session.exam.subjects key subject {
        <SubjectButton choice={subject} name={name}/>
      }
    </div>
  }
  if session.is_unreadable {
    <p class="alert warning" role="alert">
      "The work that was saved in this browser can't be read, so this is the made-up exam."
    </p>
  }
  if @is_opening { <SheetsDialog on.close={@is_opening = false}/> }
}

view SubjectButton(choice: Size?, name: Str) {
  live misfires = suspects(focus.analyses_in(choice)).size

  <button
    aria-label="{name}: {@misfires} to look into"
    aria-pressed={focus.subject == choice}
    on.click={focus.choose_subject(choice)}
  >
    "{name} " <span class="badge" class.danger={@misfires > 0}>"{@misfires}"</span>
  </button>
}
