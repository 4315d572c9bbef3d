import ../rules/marking { Scheme }
import ../rules/verdict { suspects }
import ../session
import ./words { scheme_name }

pub view Masthead() {
  live misfires = suspects(session.analyses).size

  <header class="masthead">
    <hgroup>
      <h1>"Questions That " <em>"Misfire"</em></h1>
      <p class="exam-summary">
        "{session.exam.students.size.with_noun("student", "students")} · "
        "{session.exam.questions.size.with_noun("question", "questions")} · "
        if @misfires == 0 {
          <b class="success">"none flagged"</b>
        } else {
          <b class="danger">"{@misfires} to look into"</b>
        }
      </p>
    </hgroup>
    <div class="row">
      <select
        aria-label="Marking"
        value={session.decided.scheme}
        on.change={session.set_scheme(value)}
      >
        for scheme in Scheme.all {
          <option value={scheme.name}>{scheme_name(scheme)}</option>
        }
      </select>
    </div>
  </header>
}
