// Opens the exam that the address names, whenever that changes.
import browser
import ./controls
import ./desk
import ./timetable { Choice }

pub var opened: Choice? = none

task follow_address {
  restart on timetable.chosen

  open_if_new()
}

// Coming back from another site, the browser may show the page just as it was, without loading it.
task welcome_back {
  window.on_pageshow(event => if event.persisted { open_chosen() })
}

// This doesn't wait for the task, so that the caller can go on to use the exam.
pub fn open_now(choice: Choice) {
  timetable.open(choice)
  open_if_new()
}

fn open_if_new() {
  if @opened != timetable.chosen { open_chosen() }
}

fn open_chosen() {
  controls.leave_page()
  @opened = timetable.chosen
  desk.open_saved_paper()
}
