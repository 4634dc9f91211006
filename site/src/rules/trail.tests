fn squares_of(corners: [(Int, Int)]) -> List<(Int, Int)>? {
  (try Trail.through(corners)).squares.map(square => (square.column, square.row))
}

test "a trail fills in the squares between its corners" {
  expect squares_of([(0, 0), (2, 0), (2, 1), (0, 1)])
    == some([(0, 0), (1, 0), (2, 0), (2, 1), (1, 1), (0, 1)])
}

test "a trail can't be empty, slant, double back or cross itself" {
  expect squares_of([]) is none
  expect squares_of([(0, 0), (2, 0), (2, 2)]) is none
  expect squares_of([(0, 0), (3, 0)]) is none
  expect squares_of([(0, 1), (2, 1), (2, 0), (1, 0), (1, 2), (0, 2)]) is none
}
