// The title, and the buttons that open the handouts.
import icons { Icon }
import ../state/clock
import ../state/sound
import ./report_card { ReportCard }
import ./rules_sheet { RulesSheet }
import ./word_list { WordList }

type Opened = nothing | rules | word_list | report_card

pub view Masthead() {
  var opened = Opened.nothing
  live sound_label = if sound.is_muted { "Turn the sound on" } else { "Turn the sound off" }

  fn open(handout: Opened) {
    clock.stop()
    @opened = handout
  }

  <header>
    <h1>"The Crawling Exam"</h1>
    <button class="ghost" aria-label="How to play" on.click={open(:rules)}>
      <Icon name={icons.circle_question_mark}/><span>"How to play"</span>
    </button>
    <button class="ghost" aria-label="Words" on.click={open(:word_list)}>
      <Icon name={icons.book_open}/><span>"Words"</span>
    </button>
    <button class="ghost" aria-label="Exams" on.click={open(:report_card)}>
      <Icon name={icons.graduation_cap}/><span>"Exams"</span>
    </button>
    <button
      class="ghost"
      aria-label={@sound_label}
      data-tip={@sound_label}
      on.click={sound.toggle()}
    >
      <Icon name={if sound.is_muted { icons.volume_x } else { icons.volume_2 }}/>
    </button>
  </header>
  match @opened {
    :nothing => ""
    :rules => <RulesSheet on.close={@opened = :nothing}/>
    :word_list => <WordList on.close={@opened = :nothing}/>
    :report_card => <ReportCard on.close={@opened = :nothing}/>
  }
}
