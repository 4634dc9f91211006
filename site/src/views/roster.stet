// The ants in their marching order, each as a button that drops sugar on it or offers it back.
import icons { Icon }
import widgets/dialog
import ../picture/colors
import ../state/clock
import ../state/controls
import ../state/desk
import ../state/wording
import ./message_line

action offer_answer_key() {
  skip if running

  clock.stop()
  is_wanted = await dialog.confirm(
    "Watch the answer key?",
    detail: "It earns no grade. Your paper is set aside, and you can go back to it.",
    accept: "Watch it",
  )
  if is_wanted { controls.watch_key() }
}

fn choose(ant: Int, is_by_keyboard: Bool) {
  controls.choose_ant(ant)
  if is_by_keyboard { message_line.focus_any_offer() }
}

pub view Roster() {
  // A button that the verdict replaced never heard the pointer or the focus leave it.
  <section class="roster light" on.mount={controls.point_at(none)}>
    <header>
      <h3>"Marching order"</h3>
      <button class="ghost small" on.click={controls.ask_for_hint()}>
        <Icon name={icons.lightbulb}/>"Hint"
      </button>
      <button class="ghost small" aria-label="Answer key" on.click={offer_answer_key()}>
        <Icon name={icons.key_round}/>"Key"
      </button>
    </header>
    <ol>
      for i, ant in desk.colony.ants key i {
        <li>
          <button
            class="plain"
            class.pinned={ant.is_pinned}
            class.studied={controls.studied == i}
            style.--pencil={colors.pencil_for(ant, desk.colony).strong}
            aria-label="Sugar for ant {i + 1}: {wording.describe(ant, desk.puzzle.lines)}"
            on.pointerenter={controls.point_at(i)}
            on.pointerleave={controls.point_at(none)}
            on.focus={controls.point_at(i)}
            on.blur={controls.point_at(none)}
            on.click={choose(i, is_by_keyboard: event.click_count == 0)}
          >
            "{Char(ant.letter)}"
          </button>
          <small aria-hidden="true">"{i + 1}"</small>
        </li>
      }
    </ol>
  </section>
}
