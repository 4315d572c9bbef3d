// What the teacher is looking at. None of it is saved.
import ./rules/decisions { Correction }
import ./rules/marking { Answer, Ruling }
import ./rules/verdict { suspects }
import ./session

var opened: Size = worst_question()
var picked: Answer? = none

// A correction that's being tried out on the open question, and doesn't count yet.
pub var draft: Ruling? = none

// A shorter paper may arrive a moment before `start_over` hears of it.
pub live question: Size = min(@opened, session.analyses.size - 1)
pub live analysis = session.analyses[@question]

// The preview and Apply both go by this one correction.
live proposal = @draft.map(ruling => Correction { question: @question, ruling })

pub live preview =
  @proposal.map(correction => session.decided.corrected(correction).mark(session.exam))

// The wrong or blank answer that's being looked into. One that has become the key no longer counts.
pub live answer: Answer? = if @picked is some(picked)
    and @analysis.ruling.outcome(picked) != :right {
  picked
} else {
  none
}

task start_over {
  restart on session.sheets

  @opened = worst_question()
  @picked = none
}

task discard_stale_draft {
  restart on session.sheets, @question, @analysis.ruling

  @draft = none
}

fn worst_question() -> Size { suspects(session.analyses).first()?.question else 0 }

pub fn open_question(chosen: Size) {
  Window.scroll_into_view("question")
  if chosen == @question { return }
  @opened = chosen
  @picked = none
}

// Goes `by` questions on or back, and wraps round at the ends of the paper.
pub fn step(by: Int) {
  open_question((@question + by).floor_mod(session.analyses.size))
}

pub fn toggle_answer(chosen: Answer) {
  @picked = if @picked == chosen { none } else { chosen }
}

pub fn propose(ruling: Ruling) {
  @draft = if ruling.is_same_as(@analysis.ruling) { none } else { ruling }
}

pub fn discard_draft() { @draft = none }

pub fn apply_draft() {
  correction = @proposal else return
  session.correct(correction)
  @draft = none
}
