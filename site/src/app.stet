import widgets/tooltips
import ./focus
import ./views/choosers_card { ChoosersCard }
import ./views/correction_card { CorrectionCard }
import ./views/masthead { Masthead }
import ./views/overview { Overview }
import ./views/question_card { QuestionCard }

view Page() {
  <main>
    <Masthead/>
    <div class="workbench">
      <Overview/>
      <div class="stack">
        <QuestionCard/>
        if focus.answer is some(answer) { <ChoosersCard answer={answer} key={answer}/> }
        <CorrectionCard/>
      </div>
    </div>
    <tooltips.Tooltips/>
  </main>
}
