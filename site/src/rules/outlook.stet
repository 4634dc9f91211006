// Where the ants can still go, and which words that leaves.
import ./ant { Ant }
import ./colony { Colony, Move }
import ./line { Line, blank }
import ./trail { Heading, Square }
import ./words

part proofs/outlook

// The stretch of trail that a free ant is fenced into, from one lump of sugar to the next, with
// both. If its trail has no sugar, that's a whole lap each way.
pub fn reach(ant: Ant, colony: Colony) -> List<Square> {
  claim result.has(ant.square()) and ends_only_at_sugar(result, ant, colony)

  sugar = colony.ants.filter(other => other.is_pinned).map(other => other.square())
  (behind, ahead) = (walk(ant, :backward, sugar), walk(ant, :forward, sugar))
  proof walks_fence_in(ant, colony, sugar, behind, ahead)
  behind.reversed() + [ant.square()] + ahead
}

pub proof fn no_ant_leaves_its_reach(colony: Colony, ant: Int, moves: [Move]) {
  require 0 <= ant < colony.ants.size
  claim reach(colony.ants[ant], colony).has(colony.after_all(moves).ants[ant].square())

  stays_on_stretch(colony, ant, reach(colony.ants[ant], colony), moves)
}

fn walk(ant: Ant, heading: Heading, sugar: [Square]) -> List<Square> {
  claim is_walk(ant, heading, sugar, result)

  var squares = List<Square>(), place = ant.place
  for steps in 0..ant.trail.size() {
    invariant squares.size == steps and place == place_after(ant, heading, steps)

    place = ant.trail.next(place, heading)
    squares.push(ant.trail.squares[place])
    if sugar.has(ant.trail.squares[place]) { break }
  }

  squares
}

pub data Arrival { square: Square, in_ticks: Int }

// When an ant will first come to each square over the next few ticks, if no sugar is dropped.
pub fn forecast(colony: Colony, ant: Int, ticks: Int) -> List<Arrival> {
  var arrivals = List<Arrival>(), later = copy colony
  for in_ticks in 1..=ticks {
    later = later.after(:wait)
    square = later.ants[ant].square()
    if square != colony.ants[ant].square() and arrivals.all(seen => seen.square != square) {
      arrivals.push(Arrival { square, in_ticks })
    }
  }

  arrivals
}

// The words, out of those given, that agree with a line's pinned letters, and have a free ant
// within reach for every other box. The line can't come to hold any of the rest.
pub fn possible_words(line: Line, colony: Colony, candidates: [Text]) -> List<Text> {
  written = line.letters(colony)
  free = colony.ants.filter(ant => not ant.is_pinned)
  var choices = written.map(letter => if letter == blank { List<u8>() } else { [letter] })
  for ant in free {
    for square in reach(ant, colony) {
      if line.index_of(square) is some(box) and written[box] == blank {
        choices[box].push(ant.letter)
      }
    }
  }

  letters = written + free.map(ant => ant.letter)
  candidates.filter(word => {
    word.size == line.size()
      and (every box, letter in word.bytes { choices[box].has(letter) })
      and words.can_make(word, letters)
  })
}
