import widgets/tooltips
import ./views/masthead { Masthead }
import ./views/overview { Overview }
import ./views/question_card { QuestionCard }

view Page() {
  <main>
    <Masthead/>
    <div class="workbench">
      <Overview/>
      <div class="stack"><QuestionCard/></div>
    </div>
    <tooltips.Tooltips/>
  </main>
}
