// The title, and the buttons that open the handouts.
import icons { Icon }
import ../state/desk
import ./report_card { ReportCard }

type Opened = nothing | report_card

pub view Masthead() {
  var opened = Opened.nothing

  fn open(handout: Opened) {
    desk.stop()
    @opened = handout
  }

  <header>
    <h1>"The Crawling Exam"</h1>
    <button class="ghost" aria-label="Exams" on.click={open(:report_card)}>
      <Icon name={icons.graduation_cap}/><span>"Exams"</span>
    </button>
  </header>
  match @opened {
    :nothing => ""
    :report_card => <ReportCard on.close={@opened = :nothing}/>
  }
}
