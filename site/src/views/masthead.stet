// The title, and the buttons that open the handouts.
import icons { Icon }
import ../state/desk
import ./report_card { ReportCard }
import ./rules_sheet { RulesSheet }
import ./word_list { WordList }

type Opened = nothing | rules | word_list | report_card

pub view Masthead() {
  var opened = Opened.nothing

  fn open(handout: Opened) {
    desk.stop()
    @opened = handout
  }

  <header>
    <h1>"The Crawling Exam"</h1>
    <button class="ghost" aria-label="How to play" on.click={open(:rules)}>
      <Icon name={icons.circle_question_mark}/><span>"How to play"</span>
    </button>
    <button class="ghost" aria-label="Words" on.click={open(:word_list)}>
      <Icon name={icons.book_open}/><span>"Words"</span>
    </button>
    <button class="ghost" aria-label="Exams" on.click={open(:report_card)}>
      <Icon name={icons.graduation_cap}/><span>"Exams"</span>
    </button>
  </header>
  match @opened {
    :nothing => ""
    :rules => <RulesSheet on.close={@opened = :nothing}/>
    :word_list => <WordList on.close={@opened = :nothing}/>
    :report_card => <ReportCard on.close={@opened = :nothing}/>
  }
}
