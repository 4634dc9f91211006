// What can be done with the player's own paper.
import icons { Icon }
import widgets/dialog
import ../state/clock
import ../state/controls
import ../state/desk

action offer_clean_sheet() {
  skip if running

  clock.stop()
  is_wanted = await dialog.confirm(
    "Start {desk.puzzle.title} on a clean sheet?",
    detail: "This empties your paper. Its grade and your best pass are kept.",
    accept: "Empty it",
    is_destructive: true,
  )
  if is_wanted { controls.clean_sheet() }
}

pub view MyPaper() {
  if desk.papers.set_aside is none {
    <button class="ghost small" on.click={offer_clean_sheet()}>
      <Icon name={icons.eraser}/>"Clean sheet"
    </button>
  }
}
