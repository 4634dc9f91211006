// The player's best result in each exam.
import json { Json }
import ./colony { Move }
import ./exam { Exam }
import ./papers { Papers }
import ./sitting { Sitting }

// Each passed exam's title, with the fewest ticks that it has taken. Only `record` adds to it.
pub type Report { pub readonly best: Map<Text, u16> = Map() }
pub Report is Json

pub fn Report.new() -> Report {
  claim result.best.is_empty()

  Report {}
}

// Enters the sitting's pass, if it has earned a grade.
pub fn Report.record(edit self, sitting: Sitting) {
  spec title = sitting.exam.puzzle.title
  claim if sitting.earned() is none {
    identical(self, old self)
  } else {
    @best.get(title) is some(kept)
      and kept == min(sitting.tick, (old @best).get(title) else sitting.tick)
  }

  // No result is ever lost or made worse, and no other exam's changes.
  claim every other, before in old @best { @best.get(other) is some(kept) and kept <= before }
  claim every other, kept in @best { other == title or (old @best).get(other) == kept }
  claim never panics

  if sitting.earned() is none { return }
  ticks = u16(sitting.tick)
  @best[sitting.exam.puzzle.title] = min(ticks, @best.get(sitting.exam.puzzle.title) else ticks)
}

// Whether the timeline ends in a pass that's quicker than any on the report.
pub fn Report.has_missed(self, sitting: Sitting) -> Bool {
  claim result == (sitting.ends_in_pass() and not @has_matched(sitting))

  sitting.at_end().outcome() == :passed
    and not (@best.get(sitting.exam.puzzle.title) is some(kept) and kept <= sitting.moves.size)
}

// Whether a saved sitting is a pass of the player's own, in just the ticks that are on the report.
pub fn Report.is_best(self, kept: Sitting) -> Bool {
  claim result
    == (kept.earned() is not none
      and @best.get(kept.exam.puzzle.title) is some(ticks)
      and ticks == kept.moves.size)

  // So it can always be watched to that pass.
  claim if result {
    not kept.is_copied and kept.exam.puzzle.is_solved_by(kept.moves)
  }

  kept.earned() is not none
    and @best.get(kept.exam.puzzle.title) is some(ticks)
    and ticks == kept.tick
}

// Whether a pass that's just been recorded should take the place of the moves that are kept.
pub fn Report.takes_moves(self, sitting: Sitting, kept: Sitting?) -> Bool {
  claim if result { @is_best(sitting) }

  // Only a quicker pass replaces one, and a grade that has no moves gets them when it's matched.
  claim if kept is some(earlier) and earlier.earned() is not none {
    result == (@is_best(sitting) and sitting.moves.size < earlier.moves.size)
  } else {
    result == @is_best(sitting)
  }

  is_matched =
    kept is some(earlier) and earlier.earned() is not none and earlier.tick <= sitting.tick
  @is_best(sitting) and not is_matched
}

// All that can happen to the papers on the desk. What's opened may be anything that was saved.
type Event =
  | play(Move)
  | take_back(Int)
  | replay
  | go_to(Int)
  | start_over
  | fresh_page(Exam)
  | open(Exam, List<Move>, Int)
  | answer_key
  | best(List<Move>)
  | back_to_my_paper

// The desk records a pass only after the player's own move, or as a paper is opened. This model of
// it, which the page doesn't call, shows that's enough: however a graded page was reached, the
// report has that pass or better.
fn after_events(first: Exam, take report: Report, events: [Event]) -> (Sitting, Report) {
  claim if result.0.earned() is not none { result.1.has_matched(result.0) }

  var papers = Papers(Sitting(first))
  for event in events {
    invariant if papers.on_desk.ends_in_pass() and not papers.on_desk.is_copied {
      report.has_matched(papers.on_desk)
    }

    invariant if papers.set_aside is some(paper) and paper.ends_in_pass() {
      report.has_matched(paper)
    }

    match event {
      :play(move) => if papers.play(move) { report.record(papers.on_desk) }
      :take_back(ant) => if papers.take_back(ant) { report.record(papers.on_desk.at_end()) }
      :replay => _ = papers.replay()
      :go_to(tick) => papers.go_to(tick)
      :start_over => papers.start_over()
      :fresh_page(exam) => papers = Papers(Sitting(exam))
      :open(exam, moves, tick) => {
        paper = Sitting.restored(exam, moves, tick) else Sitting(exam)
        if report.has_missed(paper) { report.record(paper.at_end()) }
        papers = Papers(paper)
      }
      :answer_key => papers.watch_key()
      :best(moves) => {
        best = Sitting.restored(papers.on_desk.exam, moves, moves.size) else continue
        if report.is_best(best) { papers.watch_best(best) }
      }
      :back_to_my_paper => papers.back_to_mine()
    }
  }

  (papers.on_desk, report)
}

// Whether the report has a pass that's as quick as the sitting's whole timeline.
spec fn Report.has_matched(self, sitting: Sitting) -> Bool {
  @best.get(sitting.exam.puzzle.title) is some(kept) and kept <= sitting.moves.size
}
