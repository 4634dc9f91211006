// One ant, and the step that it takes.
import ./trail { Heading, Square, Trail }

pub type Ant {
  pub readonly letter: u8,
  pub readonly trail: Frozen<Trail>,
  pub readonly place: Int,
  pub readonly heading: Heading,
  pub readonly is_pinned: Bool = false,
}
  claim 0 <= @place < @trail.size()

// Returns none if the trail doesn't pass through the square.
pub fn Ant.on(trail: Frozen<Trail>, square: Square, letter: u8, heading: Heading) -> Ant? {
  Ant { letter, trail, place: try trail.squares.find(square), heading }
}

pub fn Ant.square(self) -> Square { @trail.squares[@place] }
pub fn Ant.ahead(self) -> Square { @trail.squares[@trail.next(@place, @heading)] }
pub fn Ant.behind(self) -> Square { @trail.squares[@trail.next(@place, @heading.reversed())] }

pub fn Ant.pinned(self) -> Ant { Ant { ..self, is_pinned: true } }

// An ant goes on if it can, and otherwise turns back. If it's hemmed in on both sides, it waits.
pub fn Ant.stepped(self, is_ahead_taken: Bool, is_behind_taken: Bool) -> Ant {
  claim result.letter == @letter and result.trail == @trail and result.is_pinned == @is_pinned
  claim if @is_pinned or (is_ahead_taken and is_behind_taken) {
    result == self
  } else if is_ahead_taken {
    result.square() == @behind() and result.heading != @heading
  } else {
    result.square() == @ahead() and result.heading == @heading
  }

  if @is_pinned or (is_ahead_taken and is_behind_taken) { return self }
  heading = if is_ahead_taken { @heading.reversed() } else { @heading }
  Ant { ..self, place: @trail.next(@place, heading), heading }
}
