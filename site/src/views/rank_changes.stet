// Whose rank differs between two markings of the exam.
import extra/data_table { Query, column }
import ../charts/rank_flow { RankFlow }
import ../charts/viewport
import ../focus
import ../rules/exam { Student }
import ../rules/moves { Move }
import ../rules/rank_rows { Entry, compare, entries }
import ../rules/scoring { Marked }
import ./answer_sheet { AnswerSheet, Score }

const top = 10

// Both markings are of the whole paper. The ranks are the chosen subject's, if there is one.
pub view RankChanges(before: Marked, after: Marked, only_movers: Bool) {
  var opened: Size? = none

  if focus.subject is some(subject) {
    <p class="note scope">"Scores and ranks are for {after.exam.subjects[subject]} alone."</p>
    <Ranks
      before={before.only(subject)}
      after={after.only(subject)}
      only_movers={only_movers}
      on.open={@opened = after.sittings[subject].sitters[value]}
      key={subject}
    />
  } else {
    <Ranks before={before} after={after} only_movers={only_movers} on.open={@opened = value}/>
  }
  if @opened is some(student) {
    <AnswerSheet student={student} before={before} after={after} on.close={@opened = none}/>
  }
}

view Ranks(before: Marked, after: Marked, only_movers: Bool, on.open: Size) {
  live compared = compare(before, after, only_movers)
  live listed = entries(@compared.rows, if only_movers { [] } else { after.exam.absent })

  if before.rubric != after.rubric {
    <Summary
      moves={@compared.moves}
      students={after.exam.students}
      width={viewport.fit(if only_movers { 640.0 } else { 940.0 })}
    />
  }
  <RankTable
    listed={@listed}
    subjects={after.exam.subjects}
    is_brief={only_movers}
    on.open={on.open(value)}
  />
}

view Summary(moves: [Move], students: [Student], width: F64) {
  <div id="rank-summary" class="stack">
    <dl class="figures">
      <div><dt>"Rise"</dt><dd class="success">"{moves.count(move => move.places > 0)}"</dd></div>
      <div><dt>"Fall"</dt><dd class="danger">"{moves.count(move => move.places < 0)}"</dd></div>
      <div><dt>"Stay put"</dt><dd>"{moves.count(move => move.places == 0)}"</dd></div>
      <div>
        <dt>"Enter the top {top}"</dt>
        <dd>"{moves.count(move => move.rank <= top < move.old_rank)}"</dd>
      </div>
    </dl>
    <RankFlow moves={moves} students={students} width={width}/>
  </div>
}

view RankTable(listed: List<Entry>, subjects: [Text], is_brief: Bool, on.open: Size) {
  var query = Query { page_size: if is_brief { 10 } else { 25 } }
  live subject_fields = List.filled_by(subjects.size, at => "subject {at}")
  live columns = [
    column("name", "Student"),
    column("class_name", "Class", filter: true, hidden: viewport.is_narrow),
    column("move.rank", "Rank", searchable: false),
    column("move.old_rank", "Was", hidden: viewport.is_narrow, searchable: false),
    column("move.places", "Move", searchable: false),
    column("move.total", "Score", searchable: false),
    column("tally.right", "Right", hidden: is_brief, searchable: false),
    column("tally.wrong", "Wrong", hidden: is_brief, searchable: false),
    column("tally.blank", "Blank", hidden: is_brief, searchable: false),
  ]
    + List.filled_by(
      subjects.size,
      at => column(
        @subject_fields[at],
        subjects[at],
        hidden: is_brief,
        numeric: true,
        has_data: false,
      ),
    )
  live table = data_table.table(
    listed,
    entry => entry.id,
    @columns,
    @query,
    default_sort: "move.rank",
    on.query: @query = value,
  )

  <data_table.DataTable
    table={@table}
    label="Ranks"
    empty="Nobody's rank changes."
    cards={false}
    class="pin-first"
  >
    view cell(entry, field) {
      match (field, entry.move) {
        ("name", _) => <StudentName entry={entry} on.open={on.open(value)}/>
        ("move.rank", none) => <Absent/>
        ("move.rank", some(move)) => <b>"{move.rank}"</b>
        ("move.places", some(move)) => <Places places={move.places}/>
        ("move.total", some(move)) => <Marks found={move}/>
        (_, some(_)) if @subject_fields.find(field) is some(subject) => <Marks
          found={entry.subjects[subject]}
        />
        else => "{@table.cell_text(entry, field)}"
      }
    }
  </data_table.DataTable>
}

// An absent student has no sheet to open.
view StudentName(entry: Entry, on.open: Size) {
  if entry.move is some(move) {
    <button class="link" on.click={on.open(move.student)}><Name entry={entry}/></button>
  } else {
    <Name entry={entry}/>
  }
}

view Name(entry: Entry) { <span class="name">{entry.name}</span> }

view Marks(found: Move?) {
  if found is some(move) { <Score before={move.old_total} after={move.total}/> } else { <Absent/> }
}

view Absent() { <span class="muted">"Absent"</span> }

view Places(places: Int) {
  if places > 0 {
    <span class="success">"▲ {places}"</span>
  } else if places < 0 {
    <span class="danger">"▼ {-places}"</span>
  } else {
    <span class="muted">"–"</span>
  }
}
