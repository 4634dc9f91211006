// Where the ants can still go, and which words that leaves.
import ./ant { Ant }
import ./colony { Colony }
import ./line { Line, blank }
import ./trail { Heading, Square }
import ./words

// The stretch of trail that a free ant is fenced into, from one lump of sugar to the next, with
// both. If its trail has no sugar, that's a whole lap each way.
pub fn reach(ant: Ant, colony: Colony) -> List<Square> {
  sugar = colony.ants.filter(other => other.is_pinned).map(other => other.square())
  walk(ant, :backward, sugar).reversed() + [ant.square()] + walk(ant, :forward, sugar)
}

fn walk(ant: Ant, heading: Heading, sugar: [Square]) -> List<Square> {
  var squares = List<Square>(), place = ant.place
  for _ in 0..ant.trail.size() {
    place = ant.trail.next(place, heading)
    squares.push(ant.trail.squares[place])
    if sugar.has(ant.trail.squares[place]) { break }
  }

  squares
}

pub data Arrival { square: Square, in_ticks: Int }

// When an ant will first come to each square over the next few ticks, if no sugar is dropped.
pub fn forecast(colony: Colony, ant: Int, ticks: Int) -> List<Arrival> {
  var arrivals = List<Arrival>(), later = copy colony
  for in_ticks in 1..=ticks {
    later = later.after(:wait)
    square = later.ants[ant].square()
    if square != colony.ants[ant].square() and arrivals.all(seen => seen.square != square) {
      arrivals.push(Arrival { square, in_ticks })
    }
  }

  arrivals
}

// The words, out of those given, that agree with a line's pinned letters, and have a free ant
// within reach for every other box. The line can't come to hold any of the rest.
pub fn possible_words(line: Line, colony: Colony, candidates: [Text]) -> List<Text> {
  written = line.letters(colony)
  free = colony.ants.filter(ant => not ant.is_pinned)
  var choices = written.map(letter => if letter == blank { List<u8>() } else { [letter] })
  for ant in free {
    for square in reach(ant, colony) {
      if line.index_of(square) is some(box) and written[box] == blank {
        choices[box].push(ant.letter)
      }
    }
  }

  letters = written + free.map(ant => ant.letter)
  candidates.filter(word => {
    word.size == line.size()
      and (every box, letter in word.bytes { choices[box].has(letter) })
      and words.can_make(word, letters)
  })
}
