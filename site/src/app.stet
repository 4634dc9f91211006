// The Crawling Exam: a puzzle in which ants carry off the letters of your answers.
import site
import widgets/dialog
import widgets/tooltips
import ./state/desk
import ./state/keys
import ./views/board { Board }
import ./views/clock { Clock }
import ./views/masthead { Masthead }
import ./views/questions { Questions }
import ./views/roster { Roster }
import ./views/verdict { Verdict }

const config = site.Config { base: "./" }

view Page() {
  <div class="dream dark" on.keydown={keys.press(event)}>
    <Masthead/>
    <main key={desk.paper.title}>
      <Questions/>
      <Board/>
      <Clock/>
      if desk.is_writing { <Roster/> } else { <Verdict/> }
    </main>
    <dialog.ConfirmDialog/>
    <tooltips.Tooltips/>
  </div>
}
