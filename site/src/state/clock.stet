// The running clock, which replays whatever was rewound, and then waits.
import ../rules/colony { Move }
import ../rules/sitting { Sitting }
import ./desk
import ./progress
import ./sound { Cue }

const running_tick = 600ms

pub var is_running = false

pub fn start() { @is_running = true }
pub fn stop() { @is_running = false }

task run_clock {
  run while @is_running

  // Only a move of the player's can take a lump off the timeline, or change whose sitting it is.
  claim never uses Sitting.play
  claim never uses Sitting.take_back

  while run_a_tick() and desk.is_writing {
    await sleep(running_tick)

    // A hidden tab gets no frames, so the teacher doesn't come while the player is away.
    _ = await Window.next_frame()
  }

  stop()
}

// A pass of the player's that this comes to was recorded when they played it.
fn run_a_tick() -> Bool {
  claim before progress.keep_paper(kept) { desk.loses_no_saved_move(kept) }

  move = desk.replay() else return false
  sound.play(cue_for(move))
  true
}

// The sound of the tick that has just been spent on a move, by hand or by the clock.
pub fn cue_for(move: Move) -> Cue {
  match desk.outcome {
    :passed => :passed
    :collected => :collected
    :writing if move != :wait => :sugar
    :writing => if desk.sitting.tick % 2 == 1 { :tick } else { :tock }
  }
}
