// What the teacher is looking at. None of it is saved.
import ./rules/marking { Answer }
import ./rules/verdict { suspects }
import ./session

var opened: Size = worst_question()
var picked: Answer? = none

// A shorter paper may arrive a moment before `start_over` hears of it.
pub live question: Size = min(@opened, session.analyses.size - 1)
pub live analysis = session.analyses[@question]

// The wrong or blank answer that's being looked into. One that has become the key no longer counts.
pub live answer: Answer? = if @picked is some(picked)
    and @analysis.ruling.outcome(picked) != :right {
  picked
} else {
  none
}

task start_over {
  restart on session.sheets

  @opened = worst_question()
  @picked = none
}

fn worst_question() -> Size { suspects(session.analyses).first()?.question else 0 }

pub fn open_question(chosen: Size) {
  if chosen == @question { return }
  @opened = chosen
  @picked = none
}

// Goes `by` questions on or back, and wraps round at the ends of the paper.
pub fn step(by: Int) {
  open_question((@question + by).floor_mod(session.analyses.size))
}

pub fn toggle_answer(chosen: Answer) {
  @picked = if @picked == chosen { none } else { chosen }
}
