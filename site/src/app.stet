// The Crawling Exam: a puzzle in which ants carry off the letters of your answers.
import widgets/tooltips
import ./state/desk
import ./state/keys
import ./views/board { Board }
import ./views/clock { Clock }
import ./views/questions { Questions }
import ./views/roster { Roster }
import ./views/verdict { Verdict }

view Page() {
  <div class="dream dark" on.keydown={keys.press(event)}>
    <header><h1>"The Crawling Exam"</h1></header>
    <main>
      <Questions/>
      <Board/>
      <Clock/>
      if desk.is_writing { <Roster/> } else { <Verdict/> }
    </main>
    <tooltips.Tooltips/>
  </div>
}
