import widgets/tooltips
import ./views/masthead { Masthead }
import ./views/overview { Overview }

view Page() {
  <main>
    <Masthead/>
    <div class="workbench"><Overview/></div>
    <tooltips.Tooltips/>
  </main>
}
