// The foot of the player's paper.
import ../state/locker

pub view MyPaper() {
  if locker.has_failed {
    <p class="unsaved" role="alert">
      "This browser can't save your paper, so a reload will lose it."
    </p>
  }
}
