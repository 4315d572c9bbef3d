// What the toppers put for the open question.
import ../focus
import ../rules/toppers { top_line }
import ../session
import ./words { answer_deed }

pub view Toppers() {
  live line = top_line(session.marked, focus.question)
  live counts = @line.votes.map(votes => "{votes.count} {answer_deed(votes.answer)}")

  <p class="toppers"><b>"Top {@line.toppers}:"</b> " {@counts.join(", ")}."</p>
}
