// The controls that move time.
import icons { Icon }
import ../state/clock
import ../state/controls
import ../state/desk

pub view Clock() {
  <section class="clock" aria-label="The clock">
    <div class="buttons">
      <button
        class="icon"
        aria-label="Back to the start"
        data-tip="Back to the start"
        data-tip-keys="Home"
        disabled={desk.sitting.tick == 0 and not desk.sitting.is_copied}
        on.click={controls.start_over()}
      >
        <Icon name={icons.rotate_ccw}/>
      </button>
      <button
        data-tip="Take back a tick"
        data-tip-keys="←"
        disabled={desk.sitting.tick == 0}
        on.click={controls.rewind()}
      >
        <Icon name={icons.step_back}/>"Rewind"
      </button>
      <button
        class="primary"
        data-tip="Let every free ant take a step"
        data-tip-keys="→"
        disabled={not desk.is_writing}
        on.click={controls.wait()}
      >
        "Wait a tick"<Icon name={icons.step_forward}/>
      </button>
      <RunButton/>
    </div>
    <Timeline/>
    <p role="timer" class.urgent={desk.is_writing and desk.sitting.ticks_left() <= 5}>
      "{desk.sitting.ticks_left().with_noun("tick", "ticks")} left"
    </p>
  </section>
}

view RunButton() {
  live label = if clock.is_running { "Stop the clock" } else { "Run the clock" }

  <button
    class="icon"
    aria-label={@label}
    data-tip={@label}
    data-tip-keys="↑"
    disabled={not desk.is_writing}
    on.click={controls.run_or_stop()}
  >
    <Icon name={if clock.is_running { icons.pause } else { icons.play }}/>
  </button>
}

// Each lump of sugar is marked at the tick that it took. One that's been rewound is faint.
view Timeline() {
  // Coming to a pass would otherwise send the focus to the verdict, and the arrow keys with it.
  fn drag_to(tick: Int) {
    controls.go_to(tick)
    Window.focus("timeline")
  }

  // The slider acts on these itself. As the page's shortcuts, they would make moves.
  fn keep_arrows(event: KeyEvent) {
    if event.key.starts_with("Arrow") { event.stop_propagation() }
  }

  <div class="timeline" style.--deadline={desk.puzzle.deadline}>
    <div class="marks" aria-hidden="true">
      for tick, move in desk.sitting.moves key tick {
        :sugar(ant) = move else continue
        <span class="lump" class.rewound={tick >= desk.sitting.tick} style.--tick={tick + 1}>
          "{Char(desk.colony.ants[ant].letter)}"
        </span>
      }
      <span class="par" style.--tick={desk.sitting.exam.key.size}>"A+"</span>
    </div>
    <input
      id="timeline"
      type="range"
      aria-label="Tick"
      min="0"
      max={desk.puzzle.deadline}
      value={desk.sitting.tick}
      on.input={drag_to(value)}
      on.keydown={keep_arrows(event)}
    />
  </div>
}
