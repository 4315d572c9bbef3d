// Where a question is rekeyed or dropped. The ranks that would change are shown before it counts.
import ../focus
import ../rules/marking { Choice, Ruling }
import ../rules/scoring { Marked }
import ../rules/verdict { verdict_on }
import ../session
import ./rank_changes { RankChanges }
import ./words { correction_name, hue }

pub view CorrectionCard() {
  live in_force = focus.analysis.ruling

  <section id="correction" class="card stack" aria-label="Correction" tabindex="-1">
    <header class="row">
      <h2>"Correct question {focus.analysis.number}"</h2>
      if focus.draft is none and verdict_on(focus.analysis).remedy(@in_force) is some(remedy) {
        <button class="primary end" on.click={focus.propose(remedy)}>
          "Preview: {correction_name(remedy, @in_force.is_dropped)}"
        </button>
      }
    </header>
    <KeyPicker shown={focus.draft else @in_force} in_force={@in_force}/>
    if focus.draft is some(draft) and focus.preview is some(after) {
      <Preview name={correction_name(draft, @in_force.is_dropped)} after={after}/>
    } else if session.decided.latest_for(focus.question) is some(at) {
      <Applied
        name={correction_name(@in_force, session.decided.follows_drop(at))}
        key={focus.question}
      />
    } else {
      <p class="note">"Pick another key, or drop the question, to see whose rank would change."</p>
    }
  </section>
}

view KeyPicker(shown: Ruling, in_force: Ruling) {
  <div class="key-picker">
    <div role="group" aria-label="Key">
      "Key"
      for choice in Choice.all {
        <Bubble
          choice={choice}
          label="Key"
          is_on={not shown.is_dropped and shown.accepted[0] == choice}
          on.click={focus.propose(Ruling { accepted: [choice] })}
        />
      }
    </div>
    <div role="group" aria-label="Also accept">
      "Also accept"
      for choice in Choice.all {
        <Bubble
          choice={choice}
          label="Also accept"
          is_on={not shown.is_dropped and shown.accepted[1..].has(choice)}
          disabled={shown.is_dropped or shown.accepted[0] == choice}
          on.click={focus.propose(shown.toggling(choice))}
        />
      }
    </div>
    <label>
      <input
        type="checkbox"
        role="switch"
        checked={shown.is_dropped}
        on.change={focus.propose(Ruling { ..in_force, is_dropped: checked })}
      />
      "Drop it"
    </label>
  </div>
}

view Bubble(choice: Choice, label: Str, is_on: Bool, ...button) {
  <button
    class="plain bubble {hue(:chose(choice))}"
    class.filled={is_on}
    aria-label="{label} {choice.letter}"
    aria-pressed={is_on}
    ...
  >
    {choice.letter}
  </button>
}

view Preview(name: Str, after: Marked) {
  task come_into_view { Window.scroll_into_view("rank-summary") }

  <div class="banner warning">
    <p role="status"><b>"Preview:"</b> " {name}. Nothing has changed yet."</p>
    <button class="primary" on.click={focus.apply_draft()}>"Apply"</button>
    <button on.click={focus.discard_draft()}>"Cancel"</button>
  </div>
  <RankChanges before={session.marked} after={after} only_movers={true}/>
}

view Applied(name: Str) {
  live without = session.decided.undone(focus.question).mark(session.exam)

  <div class="banner success">
    <p role="status">
      <b>"Applied:"</b> " {name}. This is the difference that it makes."
    </p>
    // The second click of a double click would undo an earlier correction too.
    <button on.click={if event.click_count <= 1 { session.undo(focus.question) }}>
      "Undo"
    </button>
  </div>
  <RankChanges before={@without} after={session.marked} only_movers={true}/>
}
