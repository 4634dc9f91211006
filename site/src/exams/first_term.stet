// The exams that teach the game, an idea at a time.
import ../rules/draft { Draft }

pub const drafts: List<Draft> = [spelling, biology, geography, arithmetic, athletics, astronomy]

const spelling = Draft {
  title: "Spelling",
  advice: "You turn the page over, and your answer gets up and walks away. Luckily, you have sugar. Wait until an ant stands in the box where its letter belongs, and then click it to pin it there.",
  lines: [((2, 3), "ANT", "What has walked off with your answer?")],
  trails: [[(0, 0), (2, 0), (2, 1), (4, 1), (4, 0), (6, 0), (6, 3), (0, 3)]],
  ants: [('T', 0, (1, 3), :backward), ('N', 0, (0, 1), :backward), ('A', 0, (2, 0), :backward)],
  key: ". . . 0 . 1 . 2",
  deadline: 24,
}

const biology = Draft {
  title: "Biology",
  advice: "Only a pinned ant counts, and it's fine to leave one over. Point at an ant to see where it will be.",
  lines: [((3, 2), "BAT", "The only mammal that truly flies")],
  trails: [
    [(0, 0), (3, 0), (3, 4), (0, 4)],
    [(5, 0), (8, 0), (8, 4), (5, 4)],
    [(2, 2), (6, 2), (6, 6), (2, 6)],
  ],
  ants: [
    ('B', 0, (0, 0), :backward),
    ('A', 2, (4, 6), :forward),
    ('T', 1, (7, 0), :backward),
    ('R', 1, (5, 4), :forward),
  ],
  key: ". . . . 2 . . . 1 0",
  deadline: 24,
}

const geography = Draft {
  title: "Geography",
  advice: "Ants turn back at sugar, so two lumps can fence off a stretch of trail. Mind who you shut out.",
  lines: [((3, 3), "LAKE", "Water with land all round it")],
  trails: [[(1, 3), (8, 3), (8, 6), (1, 6)], [(3, 0), (6, 0), (6, 5), (3, 5)]],
  ants: [
    ('E', 0, (2, 3), :forward),
    ('K', 0, (1, 4), :backward),
    ('A', 0, (4, 6), :forward),
    ('L', 1, (6, 5), :backward),
    ('M', 0, (8, 5), :backward),
  ],
  key: ". . . . 0 . . . . 2 1 3",
  deadline: 28,
}

const arithmetic = Draft {
  title: "Arithmetic",
  advice: "Both lines need a word. If you spoil one, rewind: it costs nothing.",
  lines: [((3, 1), "TEN", "Your toes, on a good day"), ((3, 5), "SUM", "What adding up gets you")],
  trails: [[(1, 1), (7, 1), (7, 5), (1, 5)], [(3, 0), (5, 0), (5, 6), (3, 6)]],
  ants: [
    ('U', 0, (7, 3), :forward),
    ('S', 0, (1, 5), :forward),
    ('E', 0, (2, 1), :backward),
    ('M', 1, (3, 3), :backward),
    ('N', 1, (4, 6), :backward),
    ('T', 0, (1, 3), :backward),
  ],
  key: ". . . . 2 . 4 . . . . 5 3 1 0",
  deadline: 34,
}

const athletics = Draft {
  title: "Athletics",
  advice: "Time is short, and someone is going the long way round. Sugar on a spare ant makes a wall.",
  lines: [((4, 2), "JUMP", "It can be high, long or triple")],
  trails: [
    [(1, 2), (10, 2), (10, 7), (1, 7)],
    [(5, 0), (7, 0), (7, 5), (5, 5)],
    [(0, 0), (4, 0), (4, 5), (0, 5)],
  ],
  ants: [
    ('P', 0, (7, 7), :backward),
    ('U', 1, (7, 0), :backward),
    ('Z', 1, (5, 5), :forward),
    ('M', 0, (9, 7), :backward),
    ('J', 2, (0, 2), :forward),
  ],
  key: ". . 2 . 1 . . . 4 . 3 0",
  deadline: 18,
}

const astronomy = Draft {
  title: "Astronomy",
  advice: "Ants that meet turn back, too. The marching order decides who gets a square first.",
  lines: [
    ((2, 2), "STAR", "The sun is one"),
    ((5, 6), "MOON", "It pulls the tides"),
  ],
  trails: [
    [(0, 2), (7, 2), (7, 4), (0, 4)],
    [(3, 6), (10, 6), (10, 8), (3, 8)],
    [(5, 0), (8, 0), (8, 7), (5, 7)],
    [(1, 0), (3, 0), (3, 5), (1, 5)],
  ],
  ants: [
    ('T', 3, (3, 3), :backward),
    ('N', 1, (9, 8), :backward),
    ('A', 0, (7, 2), :backward),
    ('R', 0, (7, 4), :forward),
    ('O', 1, (10, 7), :backward),
    ('S', 0, (0, 2), :backward),
    ('M', 2, (8, 7), :forward),
    ('O', 1, (3, 6), :forward),
  ],
  key: ". 0 . . 6 1 . . . . . . 4 3 2 7 5",
  deadline: 38,
}
