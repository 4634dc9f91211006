// The controls that move time.
import icons { Icon }
import ../state/desk

pub view Clock() {
  <section class="clock" aria-label="The clock">
    <div class="buttons">
      <button disabled={desk.sitting.tick == 0} on.click={desk.rewind()}>
        <Icon name={icons.step_back}/>"Rewind"
      </button>
      <button class="primary" disabled={not desk.is_writing} on.click={desk.wait()}>
        "Wait a tick"<Icon name={icons.step_forward}/>
      </button>
    </div>
    <p role="timer">"{desk.sitting.ticks_left().with_noun("tick", "ticks")} left"</p>
    <p role="status">{desk.notice}</p>
  </section>
}
