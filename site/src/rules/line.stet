// A line of answer boxes, and what the ants spell on it.
import ./colony { Colony }
import ./trail { Square }
import ./words

// What stands for a box that has no pinned ant in it.
pub const blank: u8 = '_'

// The boxes run to the right from `start`, one for each letter of the answer that the teacher has
// in mind.
pub data Line { start: Square, answer: Text, question: Text }
  where start.column <= Int.max_value() - answer.size

pub type Mark = unfinished | word | not_a_word

pub fn Line.size(self) -> Int { @answer.size }

pub fn Line.box(self, index: Int) -> Square {
  require 0 <= index < @size()
  claim result.row == @start.row and result.column - @start.column == index

  Square { column: @start.column + index, row: @start.row }
}

// Which of the line's boxes a square is, if it's one of them.
pub fn Line.index_of(self, square: Square) -> Int? {
  claim if result is some(index) { 0 <= index < @size() }
  claim every index in 0..@size() { (result == index) == (@box(index) == square) }

  is_box = square.row == @start.row and @start.column <= square.column < @start.column + @size()
  if is_box { square.column - @start.column } else { none }
}

pub fn Line.overlaps(self, other: Line) -> Bool {
  claim result == any square: Square {
    @index_of(square) is not none and other.index_of(square) is not none
  }

  prove every square: Square {
    if @index_of(square) is some(index) { @box(index) == square }
  }

  any index in 0..@size() { other.index_of(@box(index)) is not none }
}

// Only a pinned ant counts as written. One that's passing through a box leaves it blank.
pub fn Line.letters(self, colony: Colony) -> List<u8> {
  claim result.size == @size()
  claim every index, letter in result {
    if letter != blank {
      any ant in colony.ants {
        ant.is_pinned and ant.letter == letter and ant.square() == @box(index)
      }
    }
  }

  claim every index, letter in result {
    every ant in colony.ants {
      if ant.is_pinned and ant.square() == @box(index) { letter == ant.letter }
    }
  }

  List.filled_by(@size(), index => {
    colony.ants.first_where(ant => ant.is_pinned and ant.square() == @box(index))?.letter else blank
  })
}

// Any listed word will do, whatever the teacher had in mind.
pub fn Line.mark(self, colony: Colony) -> Mark {
  claim (result == :unfinished) == @letters(colony).has(blank)
  claim if result != :unfinished {
    (result == :word) == any word in words.listed { word.bytes == @letters(colony) }
  }

  letters = @letters(colony)
  if letters.has(blank) { return :unfinished }
  if words.listed.any(word => word.bytes == letters) { :word } else { :not_a_word }
}

pub fn all_hold_words(lines: [Line], colony: Colony) -> Bool {
  claim result == every line in lines {
    not line.letters(colony).has(blank)
      and any word in words.listed { word.bytes == line.letters(colony) }
  }

  lines.all(line => line.mark(colony) == :word)
}

// Only sugar writes anything, so no page ever passes by waiting.
pub proof fn waiting_writes_nothing(lines: [Line], colony: Colony) {
  claim every line in lines { line.letters(colony.after(:wait)) == line.letters(colony) }
  claim all_hold_words(lines, colony.after(:wait)) == all_hold_words(lines, colony)
}
