// Warnings that the player may lose work. While their paper is set aside, its strip says what a
// move would replace.
import ../state/desk
import ../state/wording

pub view Warnings() {
  <div>
    <div class="warnings">
      if desk.papers.set_aside is none and desk.papers.is_at_stake() {
        <p role="alert">{wording.at_stake}</p>
      }
    </div>
  </div>
}
