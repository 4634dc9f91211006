// The Crawling Exam: a puzzle in which ants carry off the letters of your answers.
import ./views/board { Board }
import ./views/clock { Clock }

view Page() {
  <div class="dream dark">
    <header><h1>"The Crawling Exam"</h1></header>
    <main>
      <Board/>
      <Clock/>
    </main>
  </div>
}
