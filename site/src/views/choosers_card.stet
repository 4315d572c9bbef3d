// The students who gave one wrong answer, or none.
import icons { Icon }
import ../focus
import ../rules/choosers { InClass, Miss, classes, other_misses }
import ../rules/marking { Answer }
import ../session
import ./words { answer_deed, hue }

const first_misses = 4

pub view ChoosersCard(answer: Answer) {
  live by_class = classes(session.exam, focus.question, answer)
  live total = @by_class.sum(class => class.share.part)
  live deed = answer_deed(answer)

  task come_into_view { Window.scroll_into_view("choosers") }

  <section id="choosers" class="card stack {hue(answer)}" aria-label="Who gave this answer">
    <header class="card-top">
      <h2>
        if @total == 0 {
          "Nobody {@deed}"
        } else {
          "The {@total.with_noun("student", "students")} who {@deed}"
        }
      </h2>
      <button
        class="ghost icon"
        aria-label="Close this answer"
        on.click={focus.toggle_answer(answer)}
      >
        <Icon name={icons.x}/>
      </button>
    </header>
    if @total > 0 {
      <div class="halves">
        <Misses answer={answer}/>
        <Classes by_class={@by_class}/>
      </div>
      <details>
        <summary>"Their names"</summary>
        for class in @by_class if class.share.part > 0 {
          <p class="names"><b>"{class.class_name}: "</b> {class.names.join(", ")}</p>
        }
      </details>
    }
  </section>
}

view Classes(by_class: [InClass]) {
  live marked_out = by_class.filter(class => class.stands_out).map(class => class.class_name)

  <div class="half classes">
    <h3>"Which classes they attend"</h3>
    <p class="note finding">
      if @marked_out.is_empty() {
        "No class stands out."
      } else {
        "Unusually common in {@marked_out.join(" and ")}."
      }
    </p>
    for class in by_class {
      <div class="entry" class.stands-out={class.stands_out}>
        <span class="title">{class.class_name}</span>
        <span class="note">"{class.share.part} of {class.share.whole}"</span>
        <span class="bar">
          <span class="wrong" style.width="{100.0 * class.share.fraction()}%"></span>
        </span>
      </div>
    }
  </div>
}

view Misses(answer: Answer) {
  var shows_all = false
  live misses = other_misses(session.marked, focus.question, answer)
  live unusual = @misses.count(miss => miss.stands_out)

  <div class="half misses">
    <h3>"What else they missed"</h3>
    <p class="note finding">
      if @misses.is_empty() {
        "Nothing at all."
      } else if @unusual == 0 {
        "Nothing far beyond what's usual for their ability."
      } else {
        "{@unusual.with_noun("question", "questions")} far more than is usual for their ability."
      }
    </p>
    for at, miss in @misses if @shows_all or at < first_misses or miss.stands_out {
      <MissRow miss={miss}/>
    }
    <p class="note legend">
      <span><i class="wrong"></i>"Wrong"</span>
      <span><i class="blank"></i>"Blank"</span>
      <span><i class="usual"></i>"Usual for their ability"</span>
      if @misses.size > first_misses {
        <button class="link" on.click={@shows_all = not @shows_all}>
          if @shows_all { "Show fewer" } else { "Show all {@misses.size}" }
        </button>
      }
    </p>
  </div>
}

view MissRow(miss: Miss) {
  each = 100.0 / F64(miss.out_of())
  question = session.exam.questions[miss.question]

  <button
    class="plain entry"
    class.stands-out={miss.stands_out}
    on.click={focus.open_question(miss.question)}
  >
    <span class="title">"Q{question.number} {question.wording}"</span>
    <span class="bar">
      <span class="wrong" style.width="{each * F64(miss.tally.wrong)}%"></span>
      <span class="blank" style.width="{each * F64(miss.tally.blank)}%"></span>
      <span class="usual" style.left="{each * miss.expected}%"></span>
    </span>
    <span class="note">
      "{miss.count()} "
      if session.exam.subject_name(miss.question) is some(subject) {
        "of {miss.out_of()} who sat {subject} "
      }
      "missed it, against a usual {miss.expected.to_fixed(0)}: "
      "{miss.tally.blank} blank, {miss.tally.wrong} wrong"
      if miss.favorite is some((choice, count)) { " ({count} chose {choice.letter})" }
    </span>
  </button>
}
