import ./draft { Draft }
import ./samples

test "the key takes 10 ticks of 16, so each lower grade is two ticks later" {
  letters = [9, 10, 11, 12, 13, 14, 15, 16].map(ticks => grade(samples.exam(), ticks).letter)
  expect letters == ["A+", "A+", "A", "A", "B", "B", "C", "C"]
}

test "ticks that don't split into thirds go to the lower grades" {
  exam = Draft { ..samples.top, deadline: 14 }.exam() else panic("the key doesn't solve it")
  expect [10, 11, 12, 13, 14].map(ticks => grade(exam, ticks).letter) == ["A+", "A", "B", "C", "C"]
}
