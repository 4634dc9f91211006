import ./trail { Heading, Trail }

// Puts ants on a ring of eight squares, numbered clockwise from 0.
fn on_ring(starts: [(Int, Heading)]) -> Colony? {
  ring = Frozen.of(try Trail.through([(0, 0), (2, 0), (2, 2), (0, 2)]))
  Colony.of(
    starts.filter_map(((place, heading)) => Ant.on(ring, ring.squares[place], 'A', heading))
  )
}

// Where the ants are after each move.
fn places_after(starts: [(Int, Heading)], moves: [Move]) -> List<List<Int>> {
  var colony = on_ring(starts) else panic("two ants start on one square")
  var places = List<List<Int>>()
  for move in moves {
    colony = colony.after(move)
    places.push(colony.ants.map(ant => ant.place))
  }

  places
}

test "an ant goes round its loop, either way" {
  expect places_after([(6, :forward)], [:wait, :wait, :wait]) == [[7], [0], [1]]
  expect places_after([(1, :backward)], [:wait, :wait, :wait]) == [[0], [7], [6]]
}

test "sugar stops an ant for good, and the next one turns back from it without losing a tick" {
  expect places_after([(3, :forward), (1, :forward)], [:sugar(0), :wait, :wait])
    == [[3, 2], [3, 1], [3, 0]]
}

test "when two ants want one square, the earlier in the order gets it" {
  expect places_after([(1, :forward), (3, :backward)], [:wait]) == [[2, 4]]
  expect places_after([(3, :backward), (1, :forward)], [:wait]) == [[2, 0]]
}

test "an ant can follow on the heels of an earlier ant, but bumps into a later one" {
  expect places_after([(2, :forward), (1, :forward)], [:wait]) == [[3, 2]]
  expect places_after([(1, :forward), (2, :forward)], [:wait]) == [[0, 3]]
}

test "ants that meet head on don't pass through each other" {
  expect places_after([(1, :forward), (2, :backward)], [:wait]) == [[0, 1]]
}

test "an ant that's hemmed in on both sides waits" {
  expect places_after([(2, :forward), (1, :forward), (3, :forward)], [:wait]) == [[2, 0, 4]]
}

test "ants on different trails turn each other back where those cross" {
  ring = Frozen.of(Trail.through([(0, 0), (2, 0), (2, 2), (0, 2)]) else panic("not a loop"))
  other = Frozen.of(Trail.through([(1, 1), (3, 1), (3, 3), (1, 3)]) else panic("not a loop"))
  ants = [
    Ant.on(ring, Square { column: 2, row: 1 }, 'A', :forward),
    Ant.on(other, Square { column: 1, row: 1 }, 'B', :forward),
  ]
  colony = Colony.of(ants.filter_map(ant => ant)) else panic("two ants start on one square")
  expect colony.after(:sugar(0)).ants[1].square() == Square { column: 1, row: 2 }
}

expect on_ring([(4, :forward), (4, :backward)]) is none
