import ./samples

const slow_pass = ". 0 . . . 2 . . . . . . . 1"

fn plays(moves: Str) -> List<Event> { samples.moves(moves).map(move => Event.play(move)) }

fn best_after(events: [Event]) -> u16? {
  after_events(samples.exam(), Report(), events).1.best.get("Sample")
}

test "only the quickest pass is kept, whichever came first" {
  (quick, slow) = (plays(samples.top.key), plays(slow_pass))
  expect best_after(slow) == 14
  expect best_after(slow + [:go_to(0)] + quick) == 10
  expect best_after(quick + [:fresh_page(samples.exam())] + slow) == 10
}

test "a page that's unfinished, collected or copied isn't recorded" {
  key: List<Event> = [:answer_key]
  expect best_after(plays(". 0 . . . 2")) is none
  expect best_after(plays(". 0 . . . 2") + [:go_to(15)] + plays(".")) is none
  expect best_after(key + [:go_to(8), :replay, :replay]) is none
  expect best_after(key + [:go_to(9)] + plays("1")) is none
  expect best_after(key + [:go_to(1)] + plays("0 . . . 2 . . . 1")) == 10
}

test "opening a paper records the pass that it ends in, even if that's rewound" {
  expect best_after([:open(samples.exam(), samples.moves(slow_pass), 3)]) == 14
  expect best_after([:open(samples.exam(), samples.moves(". 0 . . . 2"), 3)]) is none
}

test "carrying on from the best pass can better it" {
  watching: List<Event> = [:best(samples.moves(slow_pass)), :go_to(9)]
  expect best_after(plays(slow_pass) + [:start_over] + plays("3") + watching + plays("1")) == 10
}

test "a pass that's left by taking a lump back is recorded, even while it's rewound" {
  events = plays(". 0 . 4 . 2 . . . 1") + [:go_to(each(4, 10, 12)), :take_back(4)]
  expect after_events(samples.crowded(), Report(), events).1.best.get("Sample") == 10
}
