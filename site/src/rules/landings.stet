// Where the lumps on a timeline land, and how that differs once one has been taken back.
import ./sitting { Sitting, one_lump_each }
import ./trail { Square }

// Returns none if the ant has no lump on the timeline, rewound or not.
pub fn landing(sitting: Sitting, ant: Int) -> Square? {
  claim (result is none) == every move in sitting.moves { move != :sugar(ant) }
  claim every at, move in sitting.moves {
    if move == :sugar(ant) { result == sitting.colonies[at].ants[ant].square() }
  }

  proof one_lump_each(sitting, ant)
  at = try sitting.moves.find(:sugar(ant))
  sitting.colonies[at].ants[ant].square()
}

// The ants that have a lump on both timelines, but on different squares.
pub fn moved(before: Sitting, after: Sitting) -> List<Int> {
  claim every ant in 0..before.colony().ants.size {
    result.has(ant)
      == (landing(before, ant) is some(was) and landing(after, ant) is some(now) and was != now)
  }

  ants_of(before).filter(
    ant => landing(before, ant) is some(was) and landing(after, ant) is some(now) and was != now
  )
}

// The ants that had a lump, and now have none.
pub fn gone(before: Sitting, after: Sitting) -> List<Int> {
  ants_of(before).filter(ant => landing(before, ant) is not none and landing(after, ant) is none)
}

fn ants_of(sitting: Sitting) -> List<Int> { List.filled_by(sitting.colony().ants.size, ant => ant) }
