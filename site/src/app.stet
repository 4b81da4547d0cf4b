import ./state
import ./views/masthead { Masthead }
import ./views/outlook { Outlook }
import ./views/questions { Questions }

view Page() {
  <Masthead/>
  <main>
    <div class="controls"><Questions/></div>
    <div class="results">
      if state.advice is some(advice) { <Outlook advice={advice}/> }
    </div>
  </main>
}
