import ./samples

test "the key takes 10 ticks of 16, so each lower grade is two ticks later" {
  letters = [9, 10, 11, 12, 13, 14, 15, 16].map(ticks => grade(samples.exam(), ticks).letter)
  expect letters == ["A+", "A+", "A", "A", "B", "B", "C", "C"]
}
