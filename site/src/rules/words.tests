test "the list has only words of three to five capitals, each of them once" {
  expect listed.all(word => 3 <= word.size <= 5 and word.bytes.all(letter => letter is 'A'..='Z'))
  expect Set.of(listed).size == listed.size > 6000
}

test "a word can't use a letter more often than it's given" {
  expect made_from("TOPS", 3) == ["OPT", "POT", "SOP", "TOP"]
  expect made_from("TOO", 3) == ["TOO"]
  expect made_from("TOO", 4) == []
}
