// One student's sheet, to answer "Why did my rank change?"
import widgets/dialog
import ../rules/marking { Answer, Choice, Outcome }
import ../rules/rank_rows { moves_in }
import ../rules/scoring { Marked, Rubric }
import ./words { answer_name, key_letters, whole }

table tone(outcome: Outcome) -> Literal {
  :right => "success"
  :wrong => "danger"
  :blank => "quiet"
}

pub view AnswerSheet(student: Size, before: Marked, after: Marked, on.close) {
  sheet = after.exam.students.get(student) else return

  <dialog.Dialog class="answer-sheet" aria-label="Answer sheet" on.close={on.close()}>
    <div class="stack">
      <header class="card-top">
        <hgroup>
          <h2>{sheet.name}</h2>
          <p>
            "{sheet.class_name} · Score "
            <Score before={before.totals[student]} after={after.totals[student]}/>
          </p>
        </hgroup>
        <button on.click={on.close()}>"Close"</button>
      </header>
      if not after.exam.subjects.is_empty() {
        <Subjects student={student} before={before} after={after}/>
      }
      <ol>
        for question in 0..sheet.answers.size {
          <Line
            answers={sheet.answers}
            question={question}
            number={after.exam.questions[question].number}
            before={before.rubric}
            after={after.rubric}
          />
        }
      </ol>
      <p class="note">
        "A filled bubble is the student's answer, and a green ring is the key. Corrected questions are highlighted."
      </p>
    </div>
  </dialog.Dialog>
}

view Subjects(student: Size, before: Marked, after: Marked) {
  <dl class="figures">
    for subject, name in after.exam.subjects key subject {
      <div>
        <dt>{name}</dt>
        if moves_in(before, after, subject)[student] is some(move) {
          <dd><Score before={move.old_total} after={move.total}/></dd>
          <dd class="rank">"Rank " <Score before={move.old_rank} after={move.rank}/></dd>
        } else {
          <dd class="muted">"Absent"</dd>
        }
      </div>
    }
  </dl>
}

view Line(answers: [Answer], question: Int, number: Int, before: Rubric, after: Rubric) {
  (answer, ruling) = (answers[question], after.rulings[question])

  <li
    class.corrected={not ruling.is_same_as(before.rulings[question])}
    class.dropped={ruling.is_dropped}
  >
    <span class="position">"{number}"</span>
    <span
      class="bubbles {tone(ruling.outcome(answer))}"
      role="img"
      aria-label="{answer_name(answer)}, key {key_letters(ruling)}"
    >
      for choice in Choice.all {
        <span
          class="bubble"
          class.filled={answer == :chose(choice)}
          class.key={ruling.accepted.has(choice)}
        >
          {choice.letter}
        </span>
      }
    </span>
    <span class="marks">
      <Score
        before={before.marks_for(answers, question)}
        after={after.marks_for(answers, question)}
      />
    </span>
  </li>
}

pub view Score(before: Int, after: Int) {
  if before != after { <span class="muted">"{whole(before)} → "</span> }
  <span>{whole(after)}</span>
}
