import ./samples

fn play_all(edit papers: Papers, moves: Str) {
  for move in samples.moves(moves) { expect papers.play(move) }
}

fn papers_after(moves: Str) -> Papers {
  var papers = Papers(Sitting(samples.exam()))
  play_all(edit papers, moves)
  papers
}

test "a paper is in progress if its timeline has a lump and doesn't end in a pass" {
  tick = each(0, 3, 16)
  for (moves, is_in_progress) in [
    ("", false),
    (". .", false),
    (". 0", true),
    (samples.top.key, false),
  ] {
    var papers = papers_after(moves)
    papers.go_to(tick)
    expect papers.mine().is_in_progress() == is_in_progress
  }
}

test "the key, and moves on top of its sugar, leave the paper as it was" {
  var papers = papers_after(". . 3")
  before = copy papers
  papers.watch_key()
  papers.go_to(2)
  expect not papers.is_at_stake()
  play_all(edit papers, ". 1")
  expect papers.mine() == before.on_desk
  papers.back_to_mine()
  expect papers == before
}

test "a move before the key's first lump replaces the paper, which is at stake if it's in progress" {
  (moves, is_at_stake) = each((". . 3", true), (". . .", false), (samples.top.key, false))
  var papers = papers_after(moves)
  papers.watch_key()
  papers.go_to(1)
  expect papers.is_at_stake() == is_at_stake
  play_all(edit papers, ".")
  expect papers == papers_after(". .")
}
