import ./samples

const slow_pass = ". 0 . . . 2 . . . . . . . 1"

fn plays(moves: Str) -> List<Event> { samples.moves(moves).map(move => Event.play(move)) }

fn best_after(events: [Event]) -> u16? {
  after_events(samples.exam(), Report(), events).1.best.get("Sample")
}

test "only the quickest pass is kept, whichever came first" {
  (quick, slow) = (plays(samples.top.key), plays(slow_pass))
  expect best_after(slow) == 14
  expect best_after(slow + [:go_to(0)] + quick) == 10
  expect best_after(quick + [:fresh_page(samples.exam())] + slow) == 10
}

test "a page that's unfinished, collected or copied isn't recorded" {
  key: List<Event> = [:answer_key(samples.exam())]
  expect best_after(plays(". 0 . . . 2")) is none
  expect best_after(plays(". 0 . . . 2") + [:go_to(15)] + plays(".")) is none
  expect best_after(key + [:go_to(8), :replay, :replay]) is none
  expect best_after(key + [:go_to(9)] + plays("1")) is none
  expect best_after(key + [:go_to(1)] + plays("0 . . . 2 . . . 1")) == 10
}
