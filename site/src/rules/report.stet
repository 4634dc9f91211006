// The player's best result in each exam.
import json { Json }

// Each passed exam's title, with the fewest ticks that it has taken.
pub data Report { best: Map<Text, u16> = Map() }
Report is Json

pub fn Report.record(edit self, title: Str, ticks: u16) {
  claim @best.get(title) is some(kept) and kept <= ticks
  claim @best.get(title) == ticks or @best.get(title) == (old @best).get(title)

  // No result is ever lost or made worse, and no other exam's changes.
  claim every other, before in old @best { @best.get(other) is some(kept) and kept <= before }
  claim every other, kept in @best { other == title or (old @best).get(other) == kept }

  @best[title] = min(ticks, @best.get(title) else ticks)
}
