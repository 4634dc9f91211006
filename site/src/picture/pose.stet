// How the ants look between one tick and the next.
import math { pi, tau }
import ../rules/ant { Ant }
import ../rules/sitting { Sitting }
import ../rules/trail { Square }
import ./layout { Layout, Point }

// `stride` goes from 0 to 1 during a step, and so does `sugar` while a lump is falling on the ant.
pub data Pose { at: Point, angle: F64, stride: F64, sugar: F64 }

// `time` is in ticks, and may be partway through one.
pub fn poses(sitting: Sitting, time: F64, layout: Layout) -> List<Pose> {
  last = sitting.moves.size
  tick = time.floor().to_int_clamped(0, last)
  (before, after) = (sitting.colonies[tick].ants, sitting.colonies[min(tick + 1, last)].ants)
  List.filled_by(before.size, i => between(before[i], after[i], time - time.floor(), layout))
}

// An ant swings round to the way that it's going, walks, and then turns to face its next square.
fn between(before: Ant, after: Ant, share: F64, layout: Layout) -> Pose {
  (from, to) = (before.square(), after.square())
  is_walking = from != to
  facing = direction(from, before.ahead())
  going = if is_walking { direction(from, to) } else { facing }
  set_off = turned(facing, going, ramp(share, 0.0, 0.35))
  Pose {
    at: layout.center(from).toward(layout.center(to), ramp(share, 0.0, 1.0)),
    angle: turned(set_off, direction(to, after.ahead()), ramp(share, 0.65, 1.0)),
    stride: if is_walking { share } else { 0.0 },
    sugar: if before.is_pinned { 1.0 } else if after.is_pinned { share } else { 0.0 },
  }
}

fn direction(from: Square, to: Square) -> F64 {
  F64(to.row - from.row).atan2(F64(to.column - from.column))
}

// Turns the shorter way round.
fn turned(from: F64, to: F64, share: F64) -> F64 {
  gap = to - from
  from + (gap - tau * ((gap + pi) / tau).floor()) * share
}

// Rises smoothly from 0 to 1 as `x` goes from `low` to `high`.
pub fn ramp(x: F64, low: F64, high: F64) -> F64 {
  share = ((x - low) / (high - low)).clamp(0.0, 1.0)
  share * share * (3.0 - 2.0 * share)
}
