// One question: its verdict, its figures, and who gave each answer.
import icons { Icon }
import ../charts/popularity { PopularityChart }
import ../focus
import ../rules/analysis { Analysis, Popularity, curves }
import ../rules/exam { Question }
import ../rules/verdict { verdict_on }
import ../session
import ./toppers_line { Toppers }
import ./words { answer_name, decimal, explanation, hue, percent, tone, verdict_name }

pub view QuestionCard() {
  live question = session.exam.questions[focus.question]
  live subject = session.exam.subject_name(focus.question)
  live ruling = focus.analysis.ruling
  live found = verdict_on(focus.analysis)
  live lines = curves(session.marked, focus.question)

  <section id="question" class="card stack" aria-label="The question">
    <Heading question={@question} subject={@subject}/>
    <p class="verdict {tone(@found)}">
      <b>{verdict_name(@found)}</b> " {explanation(@found, focus.analysis, @subject)}"
    </p>
    <div class="evidence">
      <div class="options">
        for option in focus.analysis.answers key option.answer {
          <Option
            question={@question}
            option={option}
            is_key={@ruling.outcome(option.answer) == :right}
          />
        }
        <p class="note">"Click a wrong answer to see who gave it."</p>
      </div>
      <div class="across"><Toppers/></div>
      <PopularityChart
        curves={@lines}
        ruling={@ruling}
        picked={focus.answer}
        on.pick={focus.toggle_answer(value)}
      />
    </div>
    <Figures analysis={focus.analysis}/>
  </section>
}

view Heading(question: Question, subject: Text?) {
  title = "Question {question.number}"

  <header class="card-top">
    <div>
      if question.wording.is_empty() {
        if subject is some(name) { <p class="eyebrow">{name}</p> }
        <h2>{title}</h2>
      } else {
        <p class="eyebrow">
          {title} if subject is some(name) { " · {name}" }
        </p>
        <h2>{question.wording}</h2>
      }
    </div>
    <button class="ghost icon" aria-label="Previous question" on.click={focus.step(-1)}>
      <Icon name={icons.chevron_left}/>
    </button>
    <button class="ghost icon" aria-label="Next question" on.click={focus.step(1)}>
      <Icon name={icons.chevron_right}/>
    </button>
  </header>
}

view Option(question: Question, option: Popularity, is_key: Bool) {
  <button
    class="plain option {hue(option.answer)}"
    style.background-size="{100.0 * option.share.fraction()}% 100%"
    aria-pressed={focus.answer == option.answer}
    disabled={is_key}
    on.click={focus.toggle_answer(option.answer)}
  >
    if option.answer is :chose(choice) {
      <span class="bubble" class.filled={is_key}>{answer_name(option.answer)}</span>
      <span class="wording">{question.options[Int(choice)]}</span>
    } else {
      <span class="bubble"></span>
      <span class="wording muted">"Left blank"</span>
    }
    if is_key { <span class="badge success">"Key"</span> }
    <span class="count muted">"{option.share.part}"</span>
    <b class="share">{percent(option.share)}</b>
  </button>
}

view Figures(analysis: Analysis) {
  <dl class="figures">
    <div><dt>"Right"</dt><dd>{percent(analysis.share_right())}</dd></div>
    <div><dt>"Wrong"</dt><dd>{percent(analysis.share_of(analysis.tally.wrong))}</dd></div>
    <div><dt>"Blank"</dt><dd>{percent(analysis.share_of(analysis.tally.blank))}</dd></div>
    <div><dt>"Separation"</dt><dd>{decimal(analysis.separation)}</dd></div>
  </dl>
}
