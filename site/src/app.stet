import widgets/dialog
import widgets/tabs
import widgets/toasts
import widgets/tooltips
import ./focus
import ./session
import ./views/choosers_card { ChoosersCard }
import ./views/correction_card { CorrectionCard }
import ./views/correction_log { CorrectionLog }
import ./views/masthead { Masthead }
import ./views/overview { Overview }
import ./views/question_card { QuestionCard }
import ./views/rank_list { RankList }

// Undo all can't be taken back, so the teacher is always asked first.
claim before session.undo_all(_) { dialog.confirm returned true }

// Nor are corrections discarded in any other way without a yes.
claim before session.save(seen, next) {
  not session.discards_work(seen, next) or dialog.confirm returned true
}

// A correction is only applied while it's being previewed, and the preview is the exam as marked
// with that correction added to those in force.
claim before session.correct(correction) {
  focus.preview?.totals == session.decided.corrected(correction).mark(session.exam).totals
}

// No step is saved without checking that another tab hasn't got there first.
claim never uses Storage.set except [session.save, session.move_older_save]

table Screen | title: Str {
  questions  | "Questions"
  ranks      | "Rank list"
}

view Page() {
  var screen = Screen.questions

  <main>
    <Masthead/>
    <tabs.Tabs
      id="screens"
      aria-label="Screens"
      items={Screen.all}
      selected={@screen}
      on.select={@screen = value}
    >
      view label(tab) { {tab.title} }
    </tabs.Tabs>
    <tabs.Panel id="screens">
      match @screen {
        :questions => <Workbench/>
        :ranks => <div class="results">
          <CorrectionLog
            on.open={
              focus.open_question(value)
              @screen = :questions
            }
          />
          <RankList/>
        </div>
      }
    </tabs.Panel>
    <tooltips.Tooltips/>
    <toasts.ToastList/>
    <dialog.ConfirmDialog/>
  </main>
}

view Workbench() {
  <div class="workbench">
    <Overview/>
    <div class="stack">
      <QuestionCard/>
      if focus.answer is some(answer) { <ChoosersCard answer={answer} key={answer}/> }
      <CorrectionCard/>
    </div>
  </div>
}
