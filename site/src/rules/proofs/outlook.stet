// Why an ant stays within its reach, and why a word that can still be written is never ruled out.
part of outlook

spec fn has_sugar_on(colony: Colony, square: Square) -> Bool {
  any ant in colony.ants { ant.is_pinned and ant.square() == square }
}

// Where some steps, of no more than a lap, would take an ant if nothing were in its way.
spec fn place_after(ant: Ant, heading: Heading, steps: Int) -> Int {
  place = if heading == :forward { ant.place + steps } else { ant.place - steps }
  size = ant.trail.size()
  if place < 0 { place + size } else if place >= size { place - size } else { place }
}

// The squares that an ant would come to, up to the first sugar, or else for a whole lap.
spec fn is_walk(ant: Ant, heading: Heading, sugar: [Square], walked: [Square]) -> Bool {
  1 <= walked.size <= ant.trail.size()
    and (walked.size == ant.trail.size() or sugar.has(walked[walked.size - 1]))
    and every step, square in walked {
      square == ant.trail.squares[place_after(ant, heading, step + 1)]
    }
}

// From any of the stretch's squares that has no sugar, a step either way stays on the stretch.
spec fn ends_only_at_sugar(stretch: [Square], ant: Ant, colony: Colony) -> Bool {
  every place, square in ant.trail.squares {
    if stretch.has(square) and not has_sugar_on(colony, square) {
      stretch.has(beside(ant, place, :forward)) and stretch.has(beside(ant, place, :backward))
    }
  }
}

spec fn beside(ant: Ant, place: Int, heading: Heading) -> Square {
  require 0 <= place < ant.trail.size()

  ant.trail.squares[ant.trail.next(place, heading)]
}

proof fn step_stays_on_walk(
  ant: Ant,
  way: Heading,
  sugar: [Square],
  walked: [Square],
  place: Int,
  heading: Heading,
) {
  require is_walk(ant, way, sugar, walked), 0 <= place < ant.trail.size()
  claim if place == ant.place and heading == way { walked.has(beside(ant, place, heading)) }
  claim if walked.has(ant.trail.squares[place]) and not sugar.has(ant.trail.squares[place]) {
    beside(ant, place, heading) == ant.square() or walked.has(beside(ant, place, heading))
  }

  prove walked[0] == beside(ant, ant.place, way)

  if walked.find(ant.trail.squares[place]) is some(step) {
    prove place == place_after(ant, way, step + 1)
    prove if heading != way {
      ant.trail.next(place, heading) == place_after(ant, way, step)
    }

    prove if heading != way and step > 0 { beside(ant, place, heading) == walked[step - 1] }
    prove if heading == way and step + 1 < walked.size {
      beside(ant, place, heading) == walked[step + 1]
    }
  }
}

proof fn walks_fence_in(
  ant: Ant,
  colony: Colony,
  sugar: [Square],
  behind: [Square],
  ahead: [Square],
) {
  require is_walk(ant, :backward, sugar, behind), is_walk(ant, :forward, sugar, ahead)
  require every square in sugar { has_sugar_on(colony, square) }

  spec stretch = behind.reversed() + [ant.square()] + ahead
  claim ends_only_at_sugar(stretch, ant, colony)

  prove every square: Square {
    stretch.has(square) == (behind.has(square) or square == ant.square() or ahead.has(square))
  }

  prove every place, square in ant.trail.squares {
    if stretch.has(square) and not has_sugar_on(colony, square) {
      stretch.has(beside(ant, place, :forward)) and stretch.has(beside(ant, place, :backward))
    }
  } by {
    prove not sugar.has(square)
    prove if square == ant.square() { place == ant.place }
    step_stays_on_walk(ant, :forward, sugar, ahead, place, :forward)
    step_stays_on_walk(ant, :forward, sugar, ahead, place, :backward)
    step_stays_on_walk(ant, :backward, sugar, behind, place, :forward)
    step_stays_on_walk(ant, :backward, sugar, behind, place, :backward)
  }
}

proof fn stays_on_stretch(colony: Colony, ant: Int, stretch: [Square], moves: [Move]) {
  require 0 <= ant < colony.ants.size
  require stretch.has(colony.ants[ant].square()),
    ends_only_at_sugar(stretch, colony.ants[ant], colony)
  claim stretch.has(colony.after_all(moves).ants[ant].square())

  if moves.last() is some(last) {
    earlier = moves[..moves.size - 1]
    stays_on_stretch(colony, ant, stretch, earlier)
    before = colony.after_all(earlier).ants[ant]
    after = colony.after_all(moves).ants[ant]
    prove after == colony.after_all(earlier).after(last).ants[ant]
    if not before.is_pinned {
      // The ants that had sugar haven't moved, and this one can't share a square with them.
      prove every other, pinned in colony.ants {
        if pinned.is_pinned { pinned.square() != before.square() }
      } by {
        prove colony.after_all(earlier).ants[other] == pinned and other != ant
      }

      prove not has_sugar_on(colony, before.square())
      prove stretch.has(beside(colony.ants[ant], before.place, :forward))
      prove stretch.has(beside(colony.ants[ant], before.place, :backward))
      prove stretch.has(before.ahead()) and stretch.has(before.behind())
      prove after.square() == before.square()
        or after.square() == before.ahead()
        or after.square() == before.behind()
    }
  }
}

proof fn never_leaves(stretch: [Square], ant: Ant, colony: Colony) {
  require stretch.has(ant.square()), ends_only_at_sugar(stretch, ant, colony)
  claim every square: Square {
    if can_get_to(ant, colony, square) { stretch.has(square) }
  }

  prove every moves: List<Move> {
    every i, same in colony.ants {
      if same == ant { stretch.has(colony.after_all(moves).ants[i].square()) }
    }
  } by {
    stays_on_stretch(colony, i, stretch, moves)
  }
}

// Each of the word's letters could get into its box, and there are enough of each.
spec fn fits(word: [u8], line: Line, colony: Colony) -> Bool {
  written = line.letters(colony)
  free = colony.ants.filter(ant => not ant.is_pinned)
  word.size == line.size()
    and not word.has(blank)
    and (every box, letter in word {
      is_offered(letter, written[box], line.box(box), free, colony)
    })
    and (every letter in word { word.count_of(letter) <= supply(letter, line, colony) })
}

// Whether a box has the letter already, or is empty and within reach of one of these ants that has
// it.
spec fn is_offered(letter: u8, written: u8, box: Square, ants: [Ant], colony: Colony) -> Bool {
  if written != blank { return letter == written }
  any ant in ants { ant.letter == letter and can_get_to(ant, colony, box) }
}

// Each box's choices have all that's offered to it by these ants.
spec fn has_offers(choices: [List<u8>], line: Line, colony: Colony, ants: [Ant]) -> Bool {
  written = line.letters(colony)
  choices.size == line.size() and every box, found in choices {
    if written[box] != blank {
      found.has(written[box])
    } else {
      every ant in ants {
        if can_get_to(ant, colony, line.box(box)) { found.has(ant.letter) }
      }
    }
  }
}

// How many of a letter are on a line already, or still marching.
spec fn supply(letter: u8, line: Line, colony: Colony) -> Int {
  line.letters(colony).count_of(letter) + marching(colony).count_of(letter)
}

// Each ant's letter, or a blank once it's pinned.
spec fn marching(colony: Colony) -> [u8] {
  colony.ants.map(ant => if ant.is_pinned { blank } else { ant.letter })
}

// A lump takes one letter from the marchers, and puts it in one box at most.
proof fn a_move_adds_no_letter(letter: u8, line: Line, colony: Colony, move: Move) {
  require letter != blank
  claim supply(letter, line, colony.after(move)) <= supply(letter, line, colony)

  next = colony.after(move)
  if move is :sugar(index) and colony.allows(move) {
    ant = colony.ants[index]
    prove marching(next) == marching(colony).with_item_at(index, blank)
    if line.index_of(ant.square()) is some(box) {
      prove line.letters(next) == line.letters(colony).with_item_at(box, ant.letter)
    } else {
      prove line.letters(next) == line.letters(colony)
    }
  } else {
    prove marching(next) == marching(colony)
    prove line.letters(next) == line.letters(colony)
  }
}

proof fn moves_add_no_letter(letter: u8, line: Line, colony: Colony, moves: [Move]) {
  require letter != blank
  claim supply(letter, line, colony.after_all(moves)) <= supply(letter, line, colony)

  if moves.last() is some(last) {
    moves_add_no_letter(letter, line, colony, moves[..moves.size - 1])
    a_move_adds_no_letter(letter, line, colony.after_all(moves[..moves.size - 1]), last)
  }
}

proof fn marching_letters_are_the_free_ants(letter: u8, ants: [Ant]) {
  require letter != blank
  claim ants.map(ant => if ant.is_pinned { blank } else { ant.letter }).count_of(letter)
    == ants.filter(ant => not ant.is_pinned).map(ant => ant.letter).count_of(letter)
}

proof fn fitting_word_can_be_spelled(
  word: [u8],
  line: Line,
  colony: Colony,
  choices: [List<u8>],
  letters: [u8],
) {
  spec free = colony.ants.filter(ant => not ant.is_pinned)

  require fits(word, line, colony), has_offers(choices, line, colony, free)
  require letters == line.letters(colony) + free.map(ant => ant.letter)

  claim can_spell(word, choices, letters)

  prove every letter in word { word.count_of(letter) <= letters.count_of(letter) } by {
    marching_letters_are_the_free_ants(letter, colony.ants)
  }
}

proof fn gets_where_it_goes(colony: Colony, ant: Int, moves: [Move]) {
  require 0 <= ant < colony.ants.size, moves.size <= Size.max_items()
  claim can_get_to(colony.ants[ant], colony, colony.after_all(moves).ants[ant].square())

  unfold can_get_to(colony.ants[ant], colony, colony.after_all(moves).ants[ant].square())
}

proof fn written_word_fitted(word: [u8], line: Line, colony: Colony, moves: [Move]) {
  require word == line.letters(colony.after_all(moves)), not word.has(blank)
  require moves.size <= Size.max_items()
  claim fits(word, line, colony)

  later = colony.after_all(moves)
  written = line.letters(colony)
  free = colony.ants.filter(ant => not ant.is_pinned)
  prove every box, letter in word {
    is_offered(letter, written[box], line.box(box), free, colony)
  } by {
    if later.ants.find_where(ant => ant.is_pinned and ant.square() == line.box(box)) is some(ant) {
      // The ant that ends up in the box was either pinned there already, or free to get there.
      gets_where_it_goes(colony, ant, moves)
      prove colony.ants[ant].letter == letter
      prove colony.ants[ant].is_pinned or free.has(colony.ants[ant])
    }
  }

  prove every letter in word { word.count_of(letter) <= supply(letter, line, colony) } by {
    moves_add_no_letter(letter, line, colony, moves)
  }
}

proof fn written_word_was_on_the_ants(
  word: [u8],
  line: Line,
  puzzle: Puzzle,
  earlier: [Move],
  moves: [Move],
) {
  require word == line.letters(puzzle.start.after_all(earlier).after_all(moves)),
    not word.has(blank)
  claim words.can_make(word, puzzle.letters())

  prove marching(puzzle.start) == puzzle.letters()
  prove every letter in word { word.count_of(letter) <= puzzle.letters().count_of(letter) } by {
    moves_add_no_letter(letter, line, puzzle.start, earlier)
    moves_add_no_letter(letter, line, puzzle.start.after_all(earlier), moves)
    prove not line.letters(puzzle.start).has(letter)
  }
}
