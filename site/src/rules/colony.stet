// All the ants on a page, and what a tick of the clock does to them.
import json { Json }
import ./ant { Ant }
import ./trail { Square }

// What the player does with a tick. An ant is named by its place in the marching order.
pub type Move = wait | sugar(ant: Int)
pub Move is Json

// The ants are listed in their marching order.
pub type Colony { pub readonly ants: List<Ant> }
  // No two ants ever share a square.
  claim are_apart(@ants)

fn are_apart(ants: [Ant]) -> Bool {
  every later in 0..ants.size {
    every earlier in 0..later { ants[earlier].square() != ants[later].square() }
  }
}

pub fn Colony.of(take ants: List<Ant>) -> Colony? {
  if are_apart(ants) { Colony { ants } } else { none }
}

pub fn Colony.allows(self, move: Move) -> Bool {
  claim result == (move == :wait or any i, ant in @ants { move == :sugar(i) and not ant.is_pinned })

  match move {
    :wait => true
    :sugar(ant) => 0 <= ant < @ants.size and not @ants[ant].is_pinned
  }
}

// The sugar lands first, and then the ants that are still free march.
pub fn Colony.after(self, move: Move) -> Colony {
  claim result.ants.size == @ants.size
  claim every i, ant in @ants { result.ants[i].letter == ant.letter }
  claim every i, ant in @ants { result.ants[i].trail == ant.trail }

  // Sugar pins the ant that it's dropped on, where it stands, and no other.
  claim every i, ant in @ants {
    result.ants[i].is_pinned == (ant.is_pinned or move == :sugar(i))
  }

  claim every i, ant in @ants {
    if move == :sugar(i) { result.ants[i].square() == ant.square() }
  }

  // A pinned ant is stopped for good, and no ant ever jumps.
  claim every i, ant in @ants {
    if ant.is_pinned { result.ants[i] == ant }
  }

  claim every i, ant in @ants {
    result.ants[i].square() == ant.square() or ant.square().touches(result.ants[i].square())
  }

  // Every other ant steps in its turn, after those before it and before those after it.
  claim every i, ant in @ants {
    if move != :sugar(i) {
      result.ants[i] == ant.stepped(
        is_taken_on_turn(i, ant.ahead(), @ants, result.ants),
        is_taken_on_turn(i, ant.behind(), @ants, result.ants),
      )
    }
  }

  var ants = copy @ants
  for turn in 0..ants.size {
    invariant every i in turn..ants.size { ants[i] == @ants[i] }

    ant = ants[turn]

    // What the ant sees around it is what the claim says that it should.
    prove every square: Square {
      is_taken(ants, square) == is_taken_on_turn(turn, square, @ants, ants)
    }

    ants[turn] = if move == :sugar(turn) {
      ant.pinned()
    } else {
      ant.stepped(is_taken(ants, ant.ahead()), is_taken(ants, ant.behind()))
    }
  }

  Colony { ants }
}

// How the ants stand after a series of moves.
pub spec fn Colony.after_all(self, moves: [Move]) -> Colony {
  claim result.ants.size == @ants.size
  claim every i, ant in @ants {
    result.ants[i].letter == ant.letter and result.ants[i].trail == ant.trail
  }

  claim every i, ant in @ants {
    if ant.is_pinned { result.ants[i] == ant }
  }

  last = moves.last() else return self
  @after_all(moves[..moves.size - 1]).after(last)
}

fn is_taken(ants: [Ant], square: Square) -> Bool { ants.any(ant => ant.square() == square) }

// When an ant's turn comes, the earlier ants have moved already, and the later ones haven't.
spec fn is_taken_on_turn(turn: Int, square: Square, before: [Ant], after: [Ant]) -> Bool {
  (any i in 0..turn { after[i].square() == square })
    or (any i in turn..before.size { before[i].square() == square })
}
