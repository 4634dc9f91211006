// Choosing an ant, which drops sugar on it or else offers to take its sugar back.
import ../state/desk
import ../state/double_press

// The focus goes to the offer's line and not to its button, so that a second Enter is harmless too.
pub action choose_ant(ant: Int, is_by_keyboard: Bool = false) {
  restart if running

  desk.drop_sugar(ant)
  if desk.offered is none { return }
  if is_by_keyboard { Window.focus("notice") }

  // If the page scrolled any sooner, the second half of a double tap would land on something else.
  await sleep(double_press.longest_gap)
  if desk.offered is not none { Window.scroll_into_view("notice") }
}
