import ./samples

fn play_all(edit papers: Papers, moves: Str) {
  for move in samples.moves(moves) { expect papers.play(move) }
}

fn papers_after(moves: Str) -> Papers {
  var papers = Papers(Sitting(samples.exam()))
  play_all(edit papers, moves)
  papers
}

test "a paper is in progress if its timeline has a lump and doesn't end in a pass" {
  tick = each(0, 3, 16)
  for (moves, is_in_progress) in [
    ("", false),
    (". .", false),
    (". 0", true),
    (samples.top.key, false),
  ] {
    var papers = papers_after(moves)
    papers.go_to(tick)
    expect papers.mine().is_in_progress() == is_in_progress
  }
}

test "the key, and moves on top of its sugar, leave the paper as it was" {
  var papers = papers_after(". . 3")
  before = copy papers
  papers.watch_key()
  papers.go_to(2)
  expect not papers.is_at_stake()
  play_all(edit papers, ". 1")
  expect papers.mine() == before.on_desk
  papers.back_to_mine()
  expect papers == before
}

test "a move before the key's first lump replaces the paper, which is at stake if it's in progress" {
  (moves, is_at_stake) = each((". . 3", true), (". . .", false), (samples.top.key, false))
  var papers = papers_after(moves)
  papers.watch_key()
  papers.go_to(1)
  expect papers.is_at_stake() == is_at_stake
  play_all(edit papers, ".")
  expect papers == papers_after(". .")
}

test "taking a lump back from my best makes that page my paper" {
  var papers = papers_after(". . 3")
  papers.watch_best(papers_after(samples.top.key).on_desk)
  papers.go_to(9)
  expect papers.is_at_stake() and papers.take_back(0) and papers.set_aside is none
  expect papers.mine().moves == samples.moves(". . . . . 2 . . . 1")
}

test "taking back the key's only lump leaves my paper aside, even if my own lumps then pass" {
  var papers = Papers(Sitting(samples.crowded()))
  play_all(edit papers, ". . 3")
  mine = copy papers.on_desk
  papers.watch_key()
  papers.go_to(1)
  play_all(edit papers, "0 . . . 2 . . . 1")
  expect papers.on_desk.outcome() == :passed and papers.on_desk.earned() is none
  papers.go_to(9)
  expect not papers.is_at_stake() and papers.take_back(4) and papers.mine() == mine
  expect papers.on_desk.at_end().earned() == :top
}
