// The dreams on the report card. A dream's grade and paper can't be judged without making the
// dream, which is too slow to do for hundreds at once. So each one's standing is noted while it's
// at hand.
import crc
import json { Json }
import ../exams/dreams
import ../rules/exam { Exam }
import ./desk
import ./locker
import ./opening
import ./progress { Standing }

// A dream's title follows this. If dreams or grading ever change, so must this key.
const note_key = progress.key_prefix + "standing/"

// A note only counts while what's saved for its dream still has this checksum.
data Note { checksum: u32, standing: Standing }
Note is Json { is_saved = true }

// Until a dream has been judged, all that's known is the ticks of its pass.
pub data Entry { key number: Int, standing: Standing, is_judged: Bool }

pub fn Entry.is_listed(self) -> Bool { @standing.ticks is not none or @standing.is_in_progress }

// Every dream that has a grade or a saved paper, by number. This makes none of them.
pub fn entries() -> List<Entry> {
  progress.titles_on_file()
    .keys()
    .filter_map(title => dreams.number_of(title))
    .sorted()
    .map(number => entry(number))
}

fn entry(number: Int) -> Entry {
  title = dreams.title(number)
  if noted(title) is some(standing) { return Entry { number, standing, is_judged: true } }
  standing = Standing {
    ticks: progress.best_ticks(title),
    grade: none,
    has_best: false,
    is_in_progress: false,
  }

  Entry { number, standing, is_judged: false }
}

// This is slow, since it makes the dream.
pub fn judge(number: Int) -> Entry {
  Entry { number, standing: note(dreams.dream(number)), is_judged: true }
}

fn checksum(title: Str) -> u32 { crc.crc32(0, progress.on_file(title)) }

fn noted(title: Str) -> Standing? {
  found = try json.try_decode<Note>(try locker.get(note_key + title))
  if found.checksum == checksum(title) { found.standing } else { none }
}

pub fn note(dream: Exam) -> ignorable Standing {
  title = dream.puzzle.title
  standing = progress.standing(dream)
  locker.set(note_key + title, json.encode(Note { checksum: checksum(title), standing }))
  standing
}

// Opening a dream may enter a pass that was missed, which changes its standing too.
task note_the_dream_on_the_desk {
  restart on opening.opened, desk.papers

  title = desk.puzzle.title
  if dreams.number_of(title) is none or noted(title) is not none { return }
  if progress.titles_on_file().has(title) { note(desk.sitting.exam) }
}
