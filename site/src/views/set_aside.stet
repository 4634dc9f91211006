// The strip that's up while the player's paper is set aside. The warnings are here so that no hint
// or message can take their place.
import ../state/controls
import ../state/desk
import ../state/wording

pub view SetAside() {
  if desk.papers.set_aside is none { return }
  <div
    class="set-aside"
    class.no-grade={desk.warns_of_no_grade}
    class.at-stake={desk.papers.is_at_stake()}
  >
    if desk.warns_of_no_grade {
      <p role="alert">{wording.about_the_key(desk.sitting)}</p>
    } else if desk.papers.is_at_stake() {
      <p role="alert">{wording.at_stake}</p>
    } else {
      <p>"Your paper is set aside."</p>
    }
    <button on.click={controls.back_to_my_paper()}>"Back to my paper"</button>
  </div>
}
