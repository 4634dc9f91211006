// Why an ant stays within its reach.
part of outlook

spec fn has_sugar_on(colony: Colony, square: Square) -> Bool {
  any ant in colony.ants { ant.is_pinned and ant.square() == square }
}

// Where some steps, of no more than a lap, would take an ant if nothing were in its way.
spec fn place_after(ant: Ant, heading: Heading, steps: Int) -> Int {
  place = if heading == :forward { ant.place + steps } else { ant.place - steps }
  size = ant.trail.size()
  if place < 0 { place + size } else if place >= size { place - size } else { place }
}

// The squares that an ant would come to, up to the first sugar, or else for a whole lap.
spec fn is_walk(ant: Ant, heading: Heading, sugar: [Square], walked: [Square]) -> Bool {
  1 <= walked.size <= ant.trail.size()
    and (walked.size == ant.trail.size() or sugar.has(walked[walked.size - 1]))
    and every step, square in walked {
      square == ant.trail.squares[place_after(ant, heading, step + 1)]
    }
}

// From any of the stretch's squares that has no sugar, a step either way stays on the stretch.
spec fn ends_only_at_sugar(stretch: [Square], ant: Ant, colony: Colony) -> Bool {
  every place, square in ant.trail.squares {
    if stretch.has(square) and not has_sugar_on(colony, square) {
      stretch.has(beside(ant, place, :forward)) and stretch.has(beside(ant, place, :backward))
    }
  }
}

spec fn beside(ant: Ant, place: Int, heading: Heading) -> Square {
  require 0 <= place < ant.trail.size()

  ant.trail.squares[ant.trail.next(place, heading)]
}

proof fn step_stays_on_walk(
  ant: Ant,
  way: Heading,
  sugar: [Square],
  walked: [Square],
  place: Int,
  heading: Heading,
) {
  require is_walk(ant, way, sugar, walked), 0 <= place < ant.trail.size()
  claim if place == ant.place and heading == way { walked.has(beside(ant, place, heading)) }
  claim if walked.has(ant.trail.squares[place]) and not sugar.has(ant.trail.squares[place]) {
    beside(ant, place, heading) == ant.square() or walked.has(beside(ant, place, heading))
  }

  prove walked[0] == beside(ant, ant.place, way)

  if walked.find(ant.trail.squares[place]) is some(step) {
    prove place == place_after(ant, way, step + 1)
    prove if heading != way {
      ant.trail.next(place, heading) == place_after(ant, way, step)
    }

    prove if heading != way and step > 0 { beside(ant, place, heading) == walked[step - 1] }
    prove if heading == way and step + 1 < walked.size {
      beside(ant, place, heading) == walked[step + 1]
    }
  }
}

proof fn walks_fence_in(
  ant: Ant,
  colony: Colony,
  sugar: [Square],
  behind: [Square],
  ahead: [Square],
) {
  require is_walk(ant, :backward, sugar, behind), is_walk(ant, :forward, sugar, ahead)
  require every square in sugar { has_sugar_on(colony, square) }

  spec stretch = behind.reversed() + [ant.square()] + ahead
  claim ends_only_at_sugar(stretch, ant, colony)

  prove every square: Square {
    stretch.has(square) == (behind.has(square) or square == ant.square() or ahead.has(square))
  }

  prove every place, square in ant.trail.squares {
    if stretch.has(square) and not has_sugar_on(colony, square) {
      stretch.has(beside(ant, place, :forward)) and stretch.has(beside(ant, place, :backward))
    }
  } by {
    prove not sugar.has(square)
    prove if square == ant.square() { place == ant.place }
    step_stays_on_walk(ant, :forward, sugar, ahead, place, :forward)
    step_stays_on_walk(ant, :forward, sugar, ahead, place, :backward)
    step_stays_on_walk(ant, :backward, sugar, behind, place, :forward)
    step_stays_on_walk(ant, :backward, sugar, behind, place, :backward)
  }
}

proof fn stays_on_stretch(colony: Colony, ant: Int, stretch: [Square], moves: [Move]) {
  require 0 <= ant < colony.ants.size
  require stretch.has(colony.ants[ant].square()),
    ends_only_at_sugar(stretch, colony.ants[ant], colony)
  claim stretch.has(colony.after_all(moves).ants[ant].square())

  if moves.last() is some(last) {
    earlier = moves[..moves.size - 1]
    stays_on_stretch(colony, ant, stretch, earlier)
    before = colony.after_all(earlier).ants[ant]
    after = colony.after_all(moves).ants[ant]
    prove after == colony.after_all(earlier).after(last).ants[ant]
    if not before.is_pinned {
      prove not has_sugar_on(colony, before.square())
      prove stretch.has(beside(colony.ants[ant], before.place, :forward))
      prove stretch.has(beside(colony.ants[ant], before.place, :backward))
      prove stretch.has(before.ahead()) and stretch.has(before.behind())
      prove after.square() == before.square()
        or after.square() == before.ahead()
        or after.square() == before.behind()
    }
  }
}
