const cat = Line { start: Square { column: 2, row: 5 }, answer: "CAT", question: "" }

test "a line's boxes run to the right from its start" {
  expect [0, 1, 2].map(index => (cat.box(index).column, cat.box(index).row))
    == [(2, 5), (3, 5), (4, 5)]
}

test "the squares before, after, above and below a line aren't its boxes" {
  expect [1, 2, 3, 4, 5].map(column => cat.index_of(Square { column, row: 5 }))
    == [none, 0, 1, 2, none]
  expect cat.index_of(Square { column: 3, row: each(4, 6) }) is none
}
