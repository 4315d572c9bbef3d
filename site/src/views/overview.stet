// The whole paper, or the chosen subject, at a glance.
import ../charts/scatter { Scatter }
import ../focus
import ../rules/verdict { verdict_on }
import ../session
import ./words { tone, verdict_name }

const few_students = 100

pub view Overview() {
  live has_subjects = not session.exam.subjects.is_empty()

  <section class="card stack overview" aria-label="The paper">
    <hgroup>
      <h2>"Which questions measured anything?"</h2>
      <p>"Click a dot to see who chose which answer."</p>
    </hgroup>
    <Scatter
      analyses={focus.analyses}
      selected={focus.question}
      on.select={focus.open_question(value)}
    />
    <QuestionStrip/>
    <p class="note">
      "Separation is the correlation between the marks for a question and the marks for all the "
      if @has_subjects { "others in its subject" } else { "others" }
      ", so no question can vouch for itself."
      if session.sheets is none {
        " Sound questions have stories too: see who chose A on question 2."
      }
    </p>
    if focus.analyses.any(analysis => analysis.share_right().whole < few_students) {
      <p class="alert warning">
        "With under {few_students} students"
        if @has_subjects { " in a subject" }
        ", chance alone can flag a question."
      </p>
    }
  </section>
}

view QuestionStrip() {
  <div class="strip" role="group" aria-label="Questions in order">
    for analysis in focus.analyses {
      found = verdict_on(analysis)
      <button
        class="plain bubble {tone(found)}"
        class.dropped={found == :dropped}
        aria-label="Q{analysis.number}: {verdict_name(found)}"
        aria-pressed={analysis.question == focus.question}
        on.click={focus.open_question(analysis.question)}
      >
        "{analysis.number}"
      </button>
    }
  </div>
}
