// One attempt at an exam, with its history.
import ./colony { Colony, Move }
import ./exam { Exam }
import ./grade { Grade, grade }
import ./line { all_hold_words, waiting_writes_nothing }

pub type Outcome = writing | passed | collected

// `colonies` has the ants as they were at each tick. After a rewind, it and `moves` still hold the
// later ticks, until a different move is made.
pub type Sitting {
  pub readonly exam: Exam,
  pub readonly moves: List<Move>,
  pub readonly colonies: List<Colony>,
  pub readonly tick: Int,
  // The timeline began as the answer key's, and the player hasn't yet made the sitting their own.
  pub readonly is_copied: Bool = false,
  // The ticks of the lumps on the timeline that the key dropped. The player dropped the others.
  pub readonly key_lumps: List<Int> = [],
}
  claim 0 <= @tick <= @moves.size and @colonies.size == @moves.size + 1
  // The history is just what the moves make of the starting position.
  claim @colonies[0] == @exam.puzzle.start
  claim every at, move in @moves { @colonies[at + 1] == @colonies[at].after(move) }
  // Nothing happens once the page has passed, or the teacher has collected it.
  claim every at, move in @moves { @exam.puzzle.accepts(@colonies[at], move) }
  claim every at in 0..@moves.size { at < @exam.puzzle.deadline }
  // Only a copied timeline has lumps of the key's, and each is just where the key has it.
  claim @is_copied or @key_lumps.is_empty()
  claim every at in @key_lumps {
    0 <= at < @moves.size and @moves[at] != :wait and @exam.key.get(at) == @moves[at]
  }
  // A pass that has none of them is the player's own.
  claim if @is_copied and all_hold_words(@exam.puzzle.lines, @colonies[@moves.size]) {
    not @key_lumps.is_empty()
  }

fn has_sugar(moves: [Move]) -> Bool { moves.any(move => move != :wait) }

fn ticks_of_lumps(moves: [Move]) -> List<Int> {
  claim every at in result { 0 <= at < moves.size and moves[at] != :wait }
  claim every at, move in moves { move == :wait or result.has(at) }

  var ticks = List<Int>()
  for at, move in moves {
    if move != :wait { ticks.push(at) }
  }

  ticks
}

pub fn Sitting.new(take exam: Exam) -> Sitting {
  claim result.tick == 0 and result.moves.is_empty() and result.exam == exam
  claim not result.is_copied and not result.ends_in_pass()

  start = exam.puzzle.start
  Sitting { exam, moves: [], colonies: [start], tick: 0 }
}

// The answer key, rewound to its start.
pub fn Sitting.of_key(exam: Exam) -> Sitting {
  claim result.tick == 0 and result.moves == exam.key and result.exam == exam
  claim result.is_copied and result.ends_in_pass()
  claim every at, move in exam.key { result.key_lumps.has(at) == (move is :sugar(_)) }
  claim never panics

  var sitting = Sitting(exam)
  for done, move in exam.key {
    invariant sitting.exam == exam and sitting.tick == done and sitting.moves == exam.key[..done]
    invariant sitting.colony() == exam.puzzle.start.after_all(exam.key[..done])

    if not sitting.play(move) { panic("an exam's key has a move that isn't allowed") }
  }

  proof a_pass_needs_sugar(sitting, sitting.tick)
  sitting.rewind_to(0)
  key_lumps = ticks_of_lumps(exam.key)
  Sitting { ..sitting, is_copied: true, key_lumps }
}

// Puts back a timeline of the player's own. Returns none if the rules don't allow it.
pub fn Sitting.restored(exam: Exam, moves: [Move], tick: Int) -> Sitting? {
  claim (result is not none) == (0 <= tick <= moves.size and exam.puzzle.allows_all(moves))
  claim if result is some(sitting) {
    sitting.exam == exam
      and sitting.moves == moves
      and sitting.tick == tick
      and not sitting.is_copied
  }

  claim never panics

  if tick < 0 or tick > moves.size { return none }
  var sitting = Sitting(exam)
  for done, move in moves {
    invariant sitting.exam == exam and sitting.tick == done and not sitting.is_copied
    invariant sitting.moves == moves[..done]
    invariant sitting.colony() == exam.puzzle.start.after_all(moves[..done])
    invariant every at in 0..done {
      exam.puzzle.accepts(exam.puzzle.start.after_all(moves[..at]), moves[at])
    }

    if not sitting.allows(move) { return none }
    sitting.advance(move)
  }

  sitting.rewind_to(tick)
  sitting
}

pub fn Sitting.colony(self) -> read Colony { @colonies[@tick] }

pub fn Sitting.ticks_left(self) -> Int { @exam.puzzle.deadline - @tick }

pub fn Sitting.outcome(self) -> Outcome {
  claim (result == :passed) == all_hold_words(@exam.puzzle.lines, @colony())
  claim if result == :writing { @tick < @exam.puzzle.deadline }
  claim if result == :collected { @tick >= @exam.puzzle.deadline }

  if all_hold_words(@exam.puzzle.lines, @colony()) { return :passed }
  if @ticks_left() > 0 { :writing } else { :collected }
}

// Whether the page would pass if all that's been rewound were replayed.
pub spec fn Sitting.ends_in_pass(self) -> Bool {
  all_hold_words(@exam.puzzle.lines, @colonies[@moves.size])
}

pub fn Sitting.is_in_progress(self) -> Bool {
  claim result == ((any move in @moves { move is :sugar(_) }) and not @ends_in_pass())

  has_sugar(@moves) and not all_hold_words(@exam.puzzle.lines, @colonies[@moves.size])
}

// Sugar that has been rewound is on the timeline, but not on the page.
pub fn Sitting.has_key_sugar(self) -> Bool {
  claim result == any at in @key_lumps { at < @tick and @moves[at] is :sugar(_) }
  claim if result { @is_copied }

  @key_lumps.any(at => at < @tick)
}

// Whether the moves so far are the key's, whoever made them.
pub fn Sitting.follows_key(self) -> Bool {
  every at in 0..@tick { @exam.key.get(at) == @moves[at] }
}

// Returns none unless the page has passed, and the pass is the player's own.
pub fn Sitting.earned(self) -> Grade? {
  claim (result is none) == (@outcome() != :passed or @has_key_sugar())
  claim if result is some(earned) { earned == grade(@exam, @tick) }

  // Only a solution earns anything, and never on a timeline that's still the key's.
  claim if result is not none { @exam.puzzle.is_solved_by(@moves) and @tick == @moves.size }
  claim if result is not none { not @is_copied }

  prove every at in 0..=@moves.size {
    @colonies[at] == @exam.puzzle.start.after_all(@moves[..at])
  } by {
    page_follows_from_moves(self, at)
  }

  if @outcome() == :passed and not @has_key_sugar() { grade(@exam, @tick) } else { none }
}

fn Sitting.allows(self, move: Move) -> Bool { @outcome() == :writing and @colony().allows(move) }

// Spends a tick on the player's own move. Returns false if the exam is over, or the move isn't
// allowed.
pub fn Sitting.play(edit self, move: Move) -> ignorable Bool {
  claim result == ((old self).outcome() == :writing and (old self).colony().allows(move))
  claim if not result { self == old self }
  claim if result {
    @tick == old @tick + 1 and @colony() == (old self).colony().after(move)
  }

  // The move goes on the timeline, and the past is never rewritten.
  claim if result { @moves[..@tick] == (old @moves)[..old @tick] + [move] }
  claim every at in 0..=old @tick { @colonies[at] == (old @colonies)[at] }
  claim @exam == old @exam

  // The player's rewound moves last until they make a different one.
  claim if not old @is_copied and (old @moves).get(old @tick) == move { @moves == old @moves }

  // The player's own move is never held against them, and never clears the key's sugar either.
  claim @has_key_sugar() == (old self).has_key_sugar()
  claim if result {
    @is_copied == (old self).has_key_sugar() and not @key_lumps.has(old @tick)
  }

  claim every at in 0..@moves.size {
    if at != old @tick { @key_lumps.has(at) == (old @key_lumps).has(at) }
  }

  // Once a sitting is the player's own, no lump of the key's is left for them to replay.
  claim if old @is_copied and not @is_copied { @moves.size == @tick }

  // A pass gets onto the timeline only by being played, and the key's never becomes the player's.
  claim if @ends_in_pass() and @outcome() != :passed {
    (old self).ends_in_pass() and @moves == old @moves and @is_copied == old @is_copied
  }

  if not @allows(move) { return false }
  if @is_copied and not @has_key_sugar() {
    @forget_rewound()
    @is_copied = false
  }

  // A rewound lump of the key's becomes the player's if they drop it again by hand.
  @key_lumps = @key_lumps.filter(at => at != @tick)
  @advance(move)
  true
}

// Spends a tick on the move that was rewound, or else on waiting. Returns none if the exam is over.
pub fn Sitting.replay(edit self) -> Move? {
  spec due = (old @moves).get(old @tick) else :wait
  claim (result is none) == ((old self).outcome() != :writing)
  claim if result is none { self == old self }
  claim if result is some(move) {
    move == due and @tick == old @tick + 1 and @colony() == (old self).colony().after(move)
  }

  // The timeline is kept, and only grows by a wait at its end.
  claim @moves
    == if result is none or old @tick < (old @moves).size {
      old @moves
    } else {
      old @moves + [:wait]
    }

  claim @ends_in_pass() == (old self).ends_in_pass()
  claim @is_copied == old @is_copied and @key_lumps == old @key_lumps and @exam == old @exam

  proof waiting_writes_nothing(@exam.puzzle.lines, @colony())
  move = @moves.get(@tick) else :wait
  if not @allows(move) { return none }
  @advance(move)
  move
}

fn Sitting.advance(edit self, move: Move) {
  proved require @allows(move)
  proved require not @is_copied or @has_key_sugar() or move == (@moves.get(@tick) else :wait)

  if @moves.get(@tick) != move {
    next = @colony().after(move)

    // So a copied timeline only comes to a pass on top of the key's sugar.
    prove move != :wait or not all_hold_words(@exam.puzzle.lines, next) by {
      waiting_writes_nothing(@exam.puzzle.lines, @colony())
    }

    @forget_rewound()
    @moves.push(move)
    @colonies.push(next)
  }

  @tick += 1
}

fn Sitting.forget_rewound(edit self) {
  @moves.truncate(@tick)
  @colonies.truncate(@tick + 1)
  @key_lumps = @key_lumps.filter(at => at < @tick)
}

pub fn Sitting.rewind_to(edit self, tick: Int) {
  require 0 <= tick <= @tick

  // Every ant has the position, the direction and the sugar that it had at that tick.
  claim @tick == tick and @colony() == (old @colonies)[tick]
  claim @moves == old @moves and @colonies == old @colonies and @exam == old @exam
  claim @is_copied == old @is_copied and @key_lumps == old @key_lumps

  @tick = tick
}

// Goes as near to a tick as it can. Going forward, it repeats the moves that were rewound, and then
// it waits.
pub fn Sitting.go_to(edit self, tick: Int) {
  claim if 0 <= tick <= old @tick { @tick == tick and @colony() == (old @colonies)[tick] }

  // It stops short only at the pass that the timeline ends in, or else at the deadline.
  spec last_tick = if (old self).ends_in_pass() {
    (old @moves).size
  } else {
    (old @exam).puzzle.deadline
  }

  claim @tick == min(max(tick, 0), last_tick)

  // Replaying doesn't change whose sitting it is, or the moves that were there to replay.
  claim @is_copied == old @is_copied and @key_lumps == old @key_lumps and @exam == old @exam
  claim @moves.size == max((old @moves).size, @tick)
  claim @ends_in_pass() == (old self).ends_in_pass()
  claim every at, move in old @moves { @moves.get(at) == move }
  claim every at in (old @moves).size..@moves.size { @moves[at] == :wait }
  claim every at, colony in old @colonies { @colonies[at] == colony }
  claim terminates

  if tick < @tick { @rewind_to(max(tick, 0)) }
  while @tick < tick {
    invariant @ends_in_pass() == (old self).ends_in_pass() and @tick <= max(tick, 0)
    invariant @colonies.size >= (old @colonies).size
    invariant every at, colony in old @colonies { @colonies[at] == colony }

    if @replay() is none { return }
  }
}

pub fn Sitting.can_take_back(self, ant: Int) -> Bool {
  claim result == (@outcome() == :writing and any at in 0..@tick { @moves[at] == :sugar(ant) })

  @outcome() == :writing and @moves[..@tick].has(:sugar(ant))
}

// Turns the tick of an ant's lump into a wait, and marches the ants again. Returns false if the
// exam is over, or that lump isn't on the page.
pub fn Sitting.take_back(edit self, ant: Int) -> ignorable Bool {
  spec before = old self
  claim result == before.can_take_back(ant)
  claim if not result { self == before }
  claim @exam == before.exam

  // Nothing changes before the lump's tick.
  claim every lump, move in before.moves {
    if move == :sugar(ant) {
      lump < @moves.size
        and (every at in 0..lump { @moves[at] == before.moves[at] })
        and (every at in 0..=lump { @colonies[at] == before.colonies[at] })
    }
  }

  // At every tick, the ants are just where the remaining moves put them.
  claim every at in 0..=@moves.size { @colonies[at] == @exam.puzzle.start.after_all(@moves[..at]) }

  // Every other lump keeps its ant and its tick. But like any move that's made with none of the
  // key's sugar on the page, this leaves no lump of the key's to replay.
  claim every at, move in @moves {
    is_gone =
      before.moves[at] == :sugar(ant) or (before.key_lumps.has(at) and not before.has_key_sugar())
    move == if result and is_gone { :wait } else { before.moves[at] }
  }

  // It costs no tick. Only a pass cuts the timeline short, since nothing happens after one.
  claim @moves.size == before.moves.size or (@moves.size < before.moves.size and @ends_in_pass())
  claim @tick == min(before.tick, @moves.size)

  // No lump of the key's becomes the player's, and none of the player's becomes the key's.
  claim every at, move in @moves {
    @key_lumps.has(at) == (move != :wait and before.key_lumps.has(at))
  }

  claim if result {
    @is_copied == (before.has_key_sugar() and not (@ends_in_pass() and @key_lumps.is_empty()))
  }

  if not @can_take_back(ant) { return false }
  is_on_key = @has_key_sugar()
  left = List.filled_by(@moves.size, at => {
    is_kept = @moves[at] != :sugar(ant) and (is_on_key or not @key_lumps.has(at))
    if is_kept { @moves[at] } else { :wait }
  })

  redone = @marched_again(left)
  key_lumps = @key_lumps.filter(at => at < redone.tick and left[at] != :wait)

  // The ant had no earlier lump, so the first move to change is this one.
  proof one_lump_each(self, ant)

  // As on any timeline, each tick of the new one is what its moves make of the start.
  prove every at in 0..=redone.moves.size {
    redone.colonies[at] == @exam.puzzle.start.after_all(redone.moves[..at])
  } by {
    page_follows_from_moves(redone, at)
  }

  is_own_pass = redone.outcome() == :passed and key_lumps.is_empty()
  tick = min(@tick, redone.tick)
  self = Sitting { ..redone, tick, is_copied: is_on_key and not is_own_pass, key_lumps }
  true
}

// Plays this timeline on a fresh page, with waits in the place of some lumps, and stops at a pass.
fn Sitting.marched_again(self, left: [Move]) -> Sitting {
  proved require left.size == @moves.size
  proved require every at, move in left { move == :wait or move == @moves[at] }
  claim result.exam == @exam and not result.is_copied
  claim result.tick <= left.size and result.moves == left[..result.tick]
  claim result.tick == left.size or result.ends_in_pass()

  // Nothing changes until the first lump that's missing.
  claim every tick in 0..=left.size {
    if every at in 0..tick { left[at] == @moves[at] } {
      tick <= result.tick and result.colonies[tick] == @colonies[tick]
    }
  }

  var redone = Sitting(@exam)
  for done, move in left {
    invariant redone.exam == @exam and redone.tick == done and not redone.is_copied
    invariant redone.moves == left[..done]
    invariant every tick in 0..=done {
      if every at in 0..tick { left[at] == @moves[at] } { redone.colonies[tick] == @colonies[tick] }
    }

    // No ant is pinned that wasn't, so each lump that's left still finds its ant free.
    invariant redone.colony().ants.size == @colonies[done].ants.size
    invariant every i, ant in redone.colony().ants {
      if ant.is_pinned { @colonies[done].ants[i].is_pinned }
    }

    if redone.outcome() == :passed { return redone }
    redone.advance(move)
  }

  redone
}

// The same sitting, with all that's been rewound replayed.
pub fn Sitting.at_end(self) -> Sitting { Sitting { ..self, tick: @moves.size } }

// However a page was reached, it's as if only the moves before it had ever been made.
pub proof fn page_follows_from_moves(sitting: Sitting, tick: Int) {
  require 0 <= tick <= sitting.moves.size
  claim sitting.colonies[tick] == sitting.exam.puzzle.start.after_all(sitting.moves[..tick])

  if tick > 0 { page_follows_from_moves(sitting, tick - 1) }
}

proof fn pinned_by_its_lump(sitting: Sitting, ant: Int, tick: Int) {
  require 0 <= tick <= sitting.moves.size and 0 <= ant < sitting.exam.puzzle.start.ants.size
  claim sitting.colonies[tick].ants.size == sitting.exam.puzzle.start.ants.size
  claim sitting.colonies[tick].ants[ant].is_pinned
    == any at in 0..tick { sitting.moves[at] == :sugar(ant) }

  if tick > 0 { pinned_by_its_lump(sitting, ant, tick - 1) }
}

// A pinned ant takes no more sugar.
pub proof fn one_lump_each(sitting: Sitting, ant: Int) {
  claim every later, move in sitting.moves {
    every earlier in 0..later { move != :sugar(ant) or sitting.moves[earlier] != move }
  }

  prove every later, move in sitting.moves {
    every earlier in 0..later { move != :sugar(ant) or sitting.moves[earlier] != move }
  } by {
    if move == :sugar(ant) { pinned_by_its_lump(sitting, ant, later) }
  }
}

pub proof fn restoring_loses_nothing(paper: Sitting) {
  require not paper.is_copied
  claim Sitting.restored(paper.exam, paper.moves, paper.tick) == paper

  // Each tick of the paper is what its moves make of the start.
  prove every at in 0..=paper.moves.size {
    paper.colonies[at] == paper.exam.puzzle.start.after_all(paper.moves[..at])
  } by {
    page_follows_from_moves(paper, at)
  }

  if Sitting.restored(paper.exam, paper.moves, paper.tick) is some(back) {
    // So is each tick of what comes back, which has the same moves.
    prove every at in 0..=back.moves.size { back.colonies[at] == paper.colonies[at] } by {
      page_follows_from_moves(back, at)
    }
  }
}

pub proof fn a_pass_needs_sugar(sitting: Sitting, tick: Int) {
  require 0 <= tick <= sitting.moves.size
  claim if all_hold_words(sitting.exam.puzzle.lines, sitting.colonies[tick]) {
    any at in 0..tick { sitting.moves[at] is :sugar(_) }
  }

  if tick > 0 {
    a_pass_needs_sugar(sitting, tick - 1)
    waiting_writes_nothing(sitting.exam.puzzle.lines, sitting.colonies[tick - 1])
  }
}

// Plays moves by hand on a fresh page, and returns none if one is refused. It's here for its
// claims, and the page doesn't call it.
fn sat(exam: Exam, moves: [Move]) -> Sitting? {
  // What's called a solution, such as a key or a hint's plan, is just what passes when it's played.
  claim (result is some(sitting) and sitting.outcome() == :passed)
    == exam.puzzle.is_solved_by(moves)
  claim if result is some(sitting) {
    sitting.exam == exam and sitting.tick == moves.size and not sitting.is_copied
  }

  claim never panics

  var sitting = Sitting(exam)
  for done, move in moves {
    invariant sitting.exam == exam and sitting.tick == done and not sitting.is_copied
    invariant sitting.colony() == exam.puzzle.start.after_all(moves[..done])
    invariant every at in 0..done {
      exam.puzzle.accepts(exam.puzzle.start.after_all(moves[..at]), moves[at])
    }

    if not sitting.play(move) { return none }
  }

  sitting
}

pub proof fn playing_the_key_earns_top_marks(exam: Exam) {
  claim sat(exam, exam.key) is some(sitting)
    and sitting.outcome() == :passed
    and sitting.earned() == :top
}
