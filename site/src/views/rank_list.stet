// Everyone's rank with all the corrections in force, beside the one that the printed key gives.
import browser
import csv
import icons { Icon }
import ../focus
import ../rules/moves { Move }
import ../rules/rank_rows { compare }
import ../rules/scoring { Marked }
import ../session
import ./rank_changes { RankChanges }

const usual_headings: List<Text> = [
  "Name", "Class", "Rank", "Score", "Right", "Wrong", "Blank", "Old rank", "Old score",
]

fn subject_cells(found: Move?) -> List<Text> {
  if found is some(move) { ["{move.total}", "{move.rank}"] } else { ["", "Absent"] }
}

fn ranks_csv(printed: Marked, now: Marked) -> Text {
  rows = compare(printed, now, false).rows
  var out = csv.Writer.for_people(',')
  headings: List<Text> =
    usual_headings + now.exam.subjects.flat_map(name => ["{name} score", "{name} rank"])
  out.write_row(headings)
  for row in rows.sorted_by(row => row.move.rank) {
    (move, tally) = (row.move, row.tally)
    numbers = [
      move.rank,
      move.total,
      tally.right,
      tally.wrong,
      tally.blank,
      move.old_rank,
      move.old_total,
    ]
    out.write_row(
      [row.name, row.class_name]
        + numbers.map(number => "{number}")
        + row.subjects.flat_map(subject_cells)
    )
  }

  for absentee in now.exam.absent {
    out.write_row([absentee.name, absentee.class_name, "Absent"] + headings[3..].map(_ => ""))
  }

  // Excel needs this mark to read the names as UTF-8.
  "\u{feff}{out.take_text()}"
}

fn download(printed: Marked, now: Marked) {
  if focus.subject is some(subject) {
    text = ranks_csv(printed.only(subject), now.only(subject))
    Files.download(File([text], "ranks-{now.exam.subjects[subject]}.csv"))
  } else {
    Files.download(File([ranks_csv(printed, now)], "ranks.csv"))
  }
}

pub view RankList() {
  live printed = session.decided.as_printed().mark(session.exam)

  <section class="card stack" aria-label="Everyone's rank">
    <header class="card-top">
      <hgroup>
        <h2>
          "Where everyone stands"
          if focus.subject_name is some(name) { " in {name}" }
        </h2>
        <p>"Compared with the printed key, under the same marking. Equal scores share a rank."</p>
      </hgroup>
      <button on.click={download(@printed, session.marked)}>
        <Icon name={icons.download}/>"Download"
      </button>
    </header>
    <RankChanges before={@printed} after={session.marked} only_movers={false}/>
  </section>
}
