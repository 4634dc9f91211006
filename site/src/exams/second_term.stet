// The exams in which the order of the sugar matters most.
import ../rules/draft { Draft }

pub const drafts: List<Draft> = [music, chemistry, history, art, literature, philosophy]

const music = Draft {
  title: "Music",
  advice: "The first chance to pin an ant isn't always the right one.",
  lines: [((3, 2), "NOTE", "A crotchet, or a quaver"), ((3, 6), "DRUM", "It is made to be beaten")],
  trails: [
    [(0, 1), (3, 1), (3, 7), (0, 7)],
    [(4, 0), (5, 0), (5, 8), (4, 8)],
    [(6, 1), (9, 1), (9, 7), (6, 7)],
    [(1, 2), (8, 2), (8, 6), (1, 6)],
  ],
  ants: [
    ('T', 1, (5, 7), :backward),
    ('U', 1, (4, 8), :backward),
    ('R', 1, (4, 3), :forward),
    ('M', 3, (1, 6), :backward),
    ('O', 1, (5, 1), :backward),
    ('E', 2, (6, 4), :forward),
    ('D', 3, (1, 3), :forward),
    ('N', 0, (3, 5), :backward),
  ],
  key: ". . 5 . 4 3 . 2 . . . 6 . 0 . 1 . . . 7",
  deadline: 44,
}

const chemistry = Draft {
  title: "Chemistry",
  advice: "Ants on one trail can never pass each other. Work out which must be pinned first.",
  lines: [
    ((3, 2), "SUGAR", "C₁₂H₂₂O₁₁, to an ant"),
    ((4, 6), "TIN", "The metal whose symbol is Sn"),
  ],
  trails: [
    [(1, 2), (9, 2), (9, 4), (1, 4)],
    [(4, 0), (6, 0), (6, 8), (4, 8)],
    [(3, 1), (7, 1), (7, 6), (3, 6)],
  ],
  ants: [
    ('S', 0, (5, 4), :forward),
    ('T', 2, (3, 5), :backward),
    ('U', 1, (4, 8), :forward),
    ('I', 2, (7, 3), :forward),
    ('E', 0, (9, 2), :forward),
    ('A', 1, (4, 3), :forward),
    ('G', 0, (2, 2), :forward),
    ('R', 2, (3, 1), :forward),
    ('N', 2, (5, 1), :forward),
  ],
  key: ". . . 6 . . . . . . 0 . . 7 . 5 8 . 1 3 2",
  deadline: 46,
}

const history = Draft {
  title: "History",
  advice: "A trail fades where no free ant can reach it any more. Keep the empty boxes in reach.",
  lines: [
    ((3, 2), "CROWN", "What a monarch loses, just before the head"),
    ((3, 6), "MOAT", "A castle's wettest defense"),
  ],
  trails: [
    [(0, 1), (3, 1), (3, 4), (5, 4), (5, 1), (7, 1), (7, 4), (10, 4), (10, 6), (0, 6)],
    [(4, 0), (6, 0), (6, 8), (4, 8)],
    [(1, 2), (9, 2), (9, 5), (1, 5)],
  ],
  ants: [
    ('W', 1, (6, 3), :forward),
    ('M', 0, (0, 2), :forward),
    ('N', 2, (1, 3), :forward),
    ('O', 2, (2, 5), :backward),
    ('C', 0, (1, 1), :backward),
    ('T', 1, (6, 7), :backward),
    ('A', 0, (7, 4), :forward),
    ('O', 0, (0, 5), :backward),
    ('R', 1, (4, 3), :backward),
  ],
  key: ". . . . 4 7 . . . . . . 5 1 . . 0 . 3 6 8 2",
  deadline: 48,
}

const art = Draft {
  title: "Art",
  advice: "Any listed word passes. The teacher may sniff, but it's in the rules.",
  lines: [
    ((1, 1), "RED", "The color of the teacher's pen"),
    ((4, 4), "INK", "What is inside that pen"),
    ((7, 7), "HUE", "A color, to a painter"),
  ],
  trails: [
    [(0, 1), (5, 1), (5, 5), (0, 5)],
    [(6, 3), (10, 3), (10, 7), (6, 7)],
    [(2, 0), (8, 0), (8, 4), (2, 4)],
    [(4, 2), (9, 2), (9, 8), (4, 8)],
  ],
  ants: [
    ('U', 1, (10, 7), :backward),
    ('K', 1, (7, 3), :forward),
    ('R', 0, (3, 5), :forward),
    ('E', 1, (10, 4), :forward),
    ('A', 3, (4, 3), :forward),
    ('I', 2, (4, 0), :backward),
    ('D', 0, (0, 2), :forward),
    ('H', 1, (6, 6), :backward),
    ('E', 2, (2, 2), :forward),
    ('N', 0, (5, 5), :forward),
  ],
  key: ". . . . 7 . . 3 2 . . . . . 5 . . . 6 9 1 0 8",
  deadline: 48,
}

const literature = Draft {
  title: "Literature",
  advice: "Twelve boxes, twelve ants, and nobody to spare.",
  lines: [
    ((3, 1), "POEM", "A sonnet is one"),
    ((3, 4), "PLOT", "It thickens"),
    ((3, 7), "HERO", "Who a story is about"),
  ],
  trails: [
    [(1, 1), (8, 1), (8, 4), (1, 4)],
    [(0, 5), (9, 5), (9, 7), (0, 7)],
    [(3, 0), (5, 0), (5, 8), (3, 8)],
    [(6, 3), (10, 3), (10, 8), (6, 8)],
  ],
  ants: [
    ('R', 2, (5, 3), :backward),
    ('H', 1, (4, 5), :forward),
    ('P', 0, (2, 1), :forward),
    ('O', 1, (9, 7), :backward),
    ('T', 3, (8, 8), :forward),
    ('L', 0, (1, 4), :backward),
    ('P', 2, (5, 8), :backward),
    ('O', 0, (7, 1), :backward),
    ('E', 2, (3, 8), :forward),
    ('M', 0, (8, 4), :forward),
    ('E', 1, (2, 5), :forward),
    ('O', 2, (3, 2), :forward),
  ],
  key: ". . . 5 . . . . . . . 3 6 0 . . 1 2 9 . 8 7 10 11 4",
  deadline: 48,
}

const philosophy = Draft {
  title: "Philosophy",
  advice: "This is the last paper. Pass it, and the alarm clock may finally ring.",
  lines: [
    ((4, 1), "BED", "Where you really are"),
    ((3, 4), "DREAM", "What all this is"),
    ((3, 7), "WAKE", "What you should do now"),
  ],
  trails: [
    [(2, 1), (8, 1), (8, 4), (2, 4)],
    [(0, 2), (3, 2), (3, 8), (0, 8)],
    [(4, 0), (6, 0), (6, 8), (4, 8)],
    [(1, 5), (9, 5), (9, 7), (1, 7)],
    [(7, 2), (10, 2), (10, 8), (7, 8)],
  ],
  ants: [
    ('E', 0, (2, 3), :forward),
    ('D', 2, (4, 6), :backward),
    ('M', 4, (9, 8), :forward),
    ('D', 1, (0, 5), :backward),
    ('A', 0, (2, 1), :backward),
    ('A', 2, (4, 3), :forward),
    ('B', 0, (8, 3), :backward),
    ('E', 0, (7, 1), :forward),
    ('W', 1, (1, 8), :backward),
    ('E', 3, (8, 5), :forward),
    ('K', 3, (2, 7), :backward),
    ('Z', 3, (1, 6), :backward),
    ('R', 2, (4, 0), :backward),
  ],
  key: ". . . 10 . . 5 9 . . 8 7 4 . . . 0 . . . 12 1 2 . 3 6",
  deadline: 48,
}
