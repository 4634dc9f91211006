// What's on the desk for one exam: the player's own paper, or something that it's been set aside
// for. A paper is always the player's work on an exam, and what's printed on it is a Puzzle.
import ./colony { Move }
import ./sitting { Sitting }

pub type Papers {
  pub readonly on_desk: Sitting,
  pub readonly set_aside: Sitting? = none,
  // The saved paper, from when another tab changes it until a move here replaces it.
  pub readonly saved_elsewhere: Sitting? = none,
}
  // Wherever the player's paper is, it isn't the key's, and it's for the exam that's on the desk.
  claim not (@set_aside else @on_desk).is_copied
  claim if @set_aside is some(paper) { paper.exam == @on_desk.exam }

pub fn Papers.new(take paper: Sitting) -> Papers {
  proved require not paper.is_copied
  claim result.on_desk == old paper and result.set_aside is none and result.saved_elsewhere is none

  Papers { on_desk: paper }
}

// The player's own paper.
pub fn Papers.mine(self) -> read Sitting {
  claim result == (@set_aside else @on_desk) and not result.is_copied

  if @set_aside is some(paper) { paper } else { @on_desk }
}

// Whether the player's paper could be saved over another, and lose none of its moves.
pub spec fn Papers.has_moves_of(self, saved: Sitting) -> Bool {
  @mine().exam == saved.exam and every at, move in saved.moves { @mine().moves.get(at) == move }
}

// Each change to the player's paper is saved, so a saved one that's different is another tab's.
pub fn Papers.compare_with(edit self, saved: Sitting) {
  claim @on_desk == old @on_desk and @set_aside == old @set_aside
  claim if old @saved_elsewhere is none and saved == @mine() {
    @saved_elsewhere is none
  } else {
    @saved_elsewhere == saved
  }

  if @saved_elsewhere is not none or saved != @mine() { @saved_elsewhere = saved }
}

pub fn Papers.watch_key(edit self) {
  claim @set_aside == (old self).mine() and @saved_elsewhere == old @saved_elsewhere
  claim @on_desk.is_copied and @on_desk.moves == @on_desk.exam.key and @on_desk.tick == 0

  answer_key = Sitting.of_key(@on_desk.exam)
  @set_aside = @mine()
  @on_desk = answer_key
}

pub fn Papers.watch_best(edit self, take best: Sitting) {
  require best.exam == @on_desk.exam
  claim @set_aside == (old self).mine() and @saved_elsewhere == old @saved_elsewhere
  claim @on_desk.moves == old best.moves
    and @on_desk.tick == 0
    and @on_desk.is_copied == old best.is_copied

  best.rewind_to(0)
  @set_aside = @mine()
  @on_desk = best
}

pub fn Papers.back_to_mine(edit self) {
  claim @on_desk == (old self).mine()
    and @set_aside is none
    and @saved_elsewhere == old @saved_elsewhere

  @on_desk = @mine()
  @set_aside = none
}

// Whether the next move would put what's on the desk in the place of a paper that's in progress.
pub fn Papers.is_at_stake(self) -> Bool {
  is_any_in_progress = (@set_aside is some(paper) and paper.is_in_progress())
    or (@saved_elsewhere is some(saved) and saved.is_in_progress())
  is_any_in_progress and not @on_desk.has_key_sugar()
}

// What a move does to the player's paper, whether it's a wait, a lump or a take-back.
spec fn obeys_rule_for_moves(before: Papers, after: Papers) -> Bool {
  // It makes what's on the desk their paper, unless it's on top of the key's sugar.
  is_placed = if before.on_desk.has_key_sugar() {
    after.set_aside == before.set_aside and after.saved_elsewhere == before.saved_elsewhere
  } else {
    after.set_aside is none and after.saved_elsewhere is none
  }

  // Work in progress is never replaced without a warning.
  loses_mine = before.set_aside is some(paper) and paper.is_in_progress() and after.mine() != paper
  loses_other_tabs = before.saved_elsewhere is some(saved)
    and saved.is_in_progress()
    and after.saved_elsewhere is none
  is_placed and (before.is_at_stake() or not (loses_mine or loses_other_tabs))
}

// Returns false if the move is refused.
pub fn Papers.play(edit self, move: Move) -> Bool {
  spec before = (old self).on_desk
  claim result == (before.outcome() == :writing and before.colony().allows(move))
  claim if result { obeys_rule_for_moves(old self, self) } else { self == old self }
  claim if result {
    @on_desk.moves[..@on_desk.tick] == before.moves[..before.tick] + [move]
  }

  if not @on_desk.play(move) { return false }
  if not @on_desk.is_copied { self = Papers(@on_desk) }
  true
}

// Returns false if the ant's lump can't be taken back.
pub fn Papers.take_back(edit self, ant: Int) -> Bool {
  claim result == (old self).on_desk.can_take_back(ant)
  claim if result { obeys_rule_for_moves(old self, self) } else { self == old self }

  is_on_key = @on_desk.has_key_sugar()
  if not @on_desk.take_back(ant) { return false }
  if not is_on_key { self = Papers(@on_desk) }
  true
}

pub fn Papers.replay(edit self) -> Move? {
  claim @set_aside == old @set_aside and @saved_elsewhere == old @saved_elsewhere

  @on_desk.replay()
}

pub fn Papers.go_to(edit self, tick: Int) {
  claim @set_aside == old @set_aside and @saved_elsewhere == old @saved_elsewhere

  @on_desk.go_to(tick)
}

// From the key, this hands the player their own paper. Anything else is only rewound.
pub fn Papers.start_over(edit self) {
  claim @on_desk.tick == 0 and @mine().moves == (old self).mine().moves
  claim @saved_elsewhere == old @saved_elsewhere
  claim if (old self).on_desk.is_copied {
    @set_aside is none
  } else {
    @set_aside == old @set_aside and @on_desk.moves == (old self).on_desk.moves
  }

  if @on_desk.is_copied { @back_to_mine() }
  @go_to(0)
}
