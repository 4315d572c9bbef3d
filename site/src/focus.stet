// What the teacher is looking at. None of it is saved.
import ./rules/marking { Answer }
import ./rules/verdict { suspects }
import ./session

pub var question: Size = suspects(session.analyses).first()?.question else 0
var picked: Answer? = none

pub live analysis = session.analyses[@question]

// The wrong or blank answer that's being looked into. One that has become the key no longer counts.
pub live answer: Answer? = if @picked is some(picked)
    and @analysis.ruling.outcome(picked) != :right {
  picked
} else {
  none
}

pub fn open_question(chosen: Size) {
  if chosen == @question { return }
  @question = chosen
  @picked = none
}

// Goes `by` questions on or back, and wraps round at the ends of the paper.
pub fn step(by: Int) {
  open_question((@question + by).floor_mod(session.analyses.size))
}

pub fn toggle_answer(chosen: Answer) {
  @picked = if @picked == chosen { none } else { chosen }
}
