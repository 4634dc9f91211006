// Warnings that the player may lose work. While their paper is set aside, its strip says what a
// move would replace.
import ../state/desk
import ../state/locker
import ../state/progress
import ../state/sound
import ../state/wording

// The outer element is what lines them up with the page's left edge.
pub view Warnings() {
  <div>
    <div class="warnings">
      if locker.has_failed {
        <p role="alert">"This browser can't save your paper, so a reload will lose it."</p>
      } else if progress.has_failed or sound.has_failed {
        <p role="alert">"Your changes couldn't be saved on this device."</p>
      }
      if desk.papers.set_aside is none and desk.papers.is_at_stake() {
        <p role="alert">{wording.at_stake}</p>
      }
    </div>
  </div>
}
