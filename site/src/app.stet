// The Crawling Exam: a puzzle in which ants carry off the letters of your answers.
import site
import widgets/dialog
import widgets/tooltips
import ./rules/sitting { Sitting }
import ./state/clock as running_clock
import ./state/controls
import ./state/desk
import ./state/diary
import ./state/keys
import ./state/progress
import ./state/sound { BrowserSpeaker, Speaker }
import ./views/board { Board }
import ./views/clock { Clock }
import ./views/masthead { Masthead }
import ./views/message_line { MessageLine }
import ./views/my_paper { MyPaper }
import ./views/questions { Questions }
import ./views/roster { Roster }
import ./views/set_aside { SetAside }
import ./views/verdict { Verdict }
import ./views/warnings { Warnings }

const config = site.Config { base: "./" }

with Speaker = BrowserSpeaker {}

// Every control makes its move by way of a function that records a pass, and only the functions
// that are listed after these save anything.
claim never uses Sitting.play except [progress.play_and_record, Sitting.of_key]
claim never uses Sitting.take_back except [progress.take_back_and_record]

claim never uses Storage.set except [
  progress.play_and_record,
  progress.take_back_and_record,
  progress.record_if_missed,
  progress.keep_paper,
  diary.note,
  sound.toggle,
]

// Only a move of the player's, or Clean sheet, takes a lump off the saved paper, whichever tab
// saved it. Those are the first three of these, and each of the others has a claim that it keeps
// them all.
claim never uses progress.keep_paper except [
  controls.make,
  controls.take_back,
  controls.clean_sheet,
  controls.go_to,
  controls.start_over,
  running_clock.run_a_tick,
]

// Every note goes by way of `sound.play`, which heeds the mute button.
claim never uses Speaker except [sound.play]

view Page() {
  <div class="dream dark" on.keydown={keys.press(event)}>
    <Warnings/>
    <Masthead/>
    <main key={desk.puzzle.title}>
      <Questions/>
      <Board/>
      <Clock/>
      <SetAside/>
      <MessageLine/>
      if desk.is_writing { <Roster/> } else { <Verdict/> }
      <MyPaper/>
    </main>
    <dialog.ConfirmDialog/>
    <tooltips.Tooltips/>
  </div>
}
