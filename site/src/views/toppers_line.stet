// What the toppers put for the open question.
import extra/data_table { Query, column }
import ../focus
import ../rules/toppers { top_line, top_list }
import ../session
import ./words { answer_deed, answer_name, rest_of }

const page_size = 50

pub view Toppers() {
  var is_open = false
  live line = top_line(session.marked, focus.question)
  live rest = rest_of(session.exam.subject_name(focus.question))

  task start_closed {
    restart on session.sheets, focus.question

    @is_open = false
  }

  <p class="note">"Toppers go by {@rest}, leaving this question out."</p>

  // The page opens this, and not the browser, so that a closed list is never sorted or drawn.
  <details class="toppers" open={@is_open}>
    <summary
      on.click={
        event.prevent_default()
        @is_open = not @is_open
      }
    >
      <span>
        <b>"Top {@line.toppers}:"</b>
        for at, votes in @line.votes key at {
          stop = if at + 1 < @line.votes.size { "," } else { "." }
          " " <span class="votes">"{votes.count} {answer_deed(votes.answer)}{stop}"</span>
        }
      </span>
    </summary>
    if @is_open { <TopList/> }
  </details>
}

// A tie can make everyone a topper, so a long list is in pages.
view TopList() {
  var query = Query { page_size }
  live listed = top_list(session.marked, focus.question)
  live columns = [
    column("name", "Student", sortable: false),
    column("class_name", "Class", sortable: false),
    column("answer", "Answer", sortable: false),
  ]
  live table = data_table.table(
    @listed,
    topper => "{topper.student}",
    @columns,
    @query,
    on.query: @query = value,
  )

  <data_table.Table table={@table} label="Toppers" cards={false} class="top-list">
    view cell(topper, field) {
      if field == "answer" {
        {answer_name(topper.answer)}
      } else {
        "{@table.cell_text(topper, field)}"
      }
    }
  </data_table.Table>
  if @table.page_count > 1 or @listed.size > page_size { <data_table.Footer table={@table}/> }
}
