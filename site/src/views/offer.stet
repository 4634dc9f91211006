// Choosing an ant, which drops sugar on it or else offers to take its sugar back.
import ../state/desk

// The focus goes to the offer's line and not to its button, so that a second Enter is harmless too.
pub fn choose_ant(ant: Int, is_by_keyboard: Bool = false) {
  desk.drop_sugar(ant)
  if is_by_keyboard and desk.offered is not none { Window.focus("notice") }
}
