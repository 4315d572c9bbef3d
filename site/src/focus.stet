// What the teacher is looking at. None of it is saved.
import ./rules/analysis { Analysis }
import ./rules/decisions { Correction }
import ./rules/marking { Answer, Ruling }
import ./rules/verdict { suspects }
import ./session

var opened: Size = worst_question(none)
var is_narrowed = false
var picked: Answer? = none

// A correction that's being tried out on the open question, and doesn't count yet.
pub var draft: Ruling? = none

// A shorter paper may arrive a moment before `start_over` hears of it.
pub live question: Size = min(@opened, session.analyses.size - 1)
pub live analysis = session.analyses[@question]

// The chosen subject, or none for the whole paper. It's always the open question's, so opening
// another subject's question switches to that subject.
pub live subject: Size? = if @is_narrowed and not session.exam.subjects.is_empty() {
  session.exam.subject_of(@question)
} else {
  none
}

pub live subject_name = @subject.map(chosen => session.exam.subjects[chosen])
pub live analyses = analyses_in(@subject)

// The preview and Apply both go by this one correction.
live proposal = @draft.map(ruling => Correction { question: @question, ruling })

pub live preview =
  @proposal.map(correction => session.decided.corrected(correction).mark(session.exam))

// The wrong or blank answer that's being looked into. One that has become the key no longer counts.
pub live answer: Answer? = if @picked is some(picked)
    and @analysis.ruling.outcome(picked) != :right {
  picked
} else {
  none
}

task start_over {
  restart on session.sheets

  @opened = worst_question(none)
  @is_narrowed = false
  @picked = none
}

task discard_stale_draft {
  restart on session.sheets, @question, @analysis.ruling

  @draft = none
}

pub fn analyses_in(choice: Size?) -> List<Analysis> {
  chosen = choice else return session.analyses
  session.exam.columns(chosen).map(column => session.analyses[column])
}

fn worst_question(choice: Size?) -> Size {
  among = analyses_in(choice)
  suspects(among).first()?.question else among[0].question
}

// The open question stays, with any preview, unless it's in another subject.
pub fn choose_subject(choice: Size?) {
  @is_narrowed = choice is not none
  if @subject != choice { turn_to(worst_question(choice)) }
}

pub fn open_question(chosen: Size) {
  Window.scroll_into_view("question")
  turn_to(chosen)
}

fn turn_to(chosen: Size) {
  if chosen == @question { return }
  @opened = chosen
  @picked = none
}

// Goes `by` questions on or back, and wraps round at the ends of the paper or the chosen subject.
pub fn step(by: Int) {
  at = @analyses.find_where(shown => shown.question == @question)
    else panic("the chosen subject is the open question's")
  open_question(@analyses[(at + by).floor_mod(@analyses.size)].question)
}

pub fn toggle_answer(chosen: Answer) {
  @picked = if @picked == chosen { none } else { chosen }
}

pub fn propose(ruling: Ruling) {
  @draft = if ruling.is_same_as(@analysis.ruling) { none } else { ruling }
}

pub fn discard_draft() { @draft = none }

pub fn apply_draft() {
  correction = @proposal else return
  session.correct(correction)
  @draft = none
}
