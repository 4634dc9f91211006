# The Crawling Exam

A puzzle in a web page. In a bad dream about an exam, ants have carried off the letters of your
answers, and are marching them round the page. Pin them with sugar until every line holds a word,
before the teacher collects it. There are twelve set exams, and then numbered dreams that are made
up as you ask for them.

It's written in Stet, whose pages are experimental. It has only been tried in Chromium.

    stet run --watch    # serves it at http://127.0.0.1:8080
    stet test           # needs Chromium, for the page tests
    stet prove
    stet release        # writes the site to site/dist

## How to play

- **Wait a tick** (→) lets the ants march, and **Rewind** (←) takes a tick back. You can also run the
  clock (↑), or drag the timeline, which replays any moves that you've rewound.
- **Click an ant** to drop sugar on it. Typing its letter works too, while it stands in a box.
- **Point at an ant,** or rest a finger on it, to see when it will get to each square.
- **Hint** carries on from where you are if it finds a way, and otherwise says how far to rewind.
  **Key** plays the recorded solution, for no grade. **Words** shows what the ants could spell.

Your best grades are kept in the browser, but a half-finished exam isn't. An address such as
`?exam=5` or `?dream=42` opens the same exam for anyone.

## The rules

Where SPEC.md is silent, these were decided here.

- On each tick, the free ants take one step each along their trails, in a fixed order.
- An ant turns back at another ant just as it does at sugar, and steps the other way in the same
  tick. If both ways are blocked, it waits.
- Sugar can go on any free ant, in a box or not. Each lump takes a tick.
- Only pinned letters count. Any of the 6,171 listed words passes, whatever the question, and a word
  that's finished on the last tick is in time.
- Matching or beating the recorded solution earns an A+. It isn't always the fastest there is.

Once the key has been started:

- Rewinding, dragging the timeline and running the clock only replay, even from the start, so that
  the key can be studied. While the timeline has the focus, the arrow keys count as dragging it.
- If you wait a tick or drop sugar while none of the key's sugar is on the page, the sitting becomes
  your own. All that was rewound leaves the timeline, the notice about the key goes, and a pass is
  graded and recorded as usual. A refused move changes nothing.
- A page that passes with any of the key's sugar on it earns no grade, and leaves the report card
  alone. The teacher calls it her key if its moves are exactly the key's, and otherwise says that it
  was partly copied. One that runs out of time is collected like any other.
- Until the key's first lump, the notice says how to begin your own sitting, and after that it says
  to go back to the start.
- Until the sitting is your own, **Back to the start** and **Sit it yourself** hand you a fresh page.

## What's proved

These hold for every exam and every series of moves. The claims are in site/src/rules.

- No two ants ever share a square, and each stays on its trail, which is a closed loop.
- In a tick, each free ant steps on, turns back or waits as described above, going by where the
  earlier ants have moved to and where the later ones still are. No ant jumps or changes its letter.
- Sugar pins just the ant that it's dropped on, where it stands, and no later tick moves that ant.
- Rewinding gives back every position, direction and lump of sugar that the page had at that tick,
  and a new move never changes an earlier tick.
- An exam is passed exactly when the pinned ants spell a listed word on every line. No move is made
  after the deadline.
- Every exam has a recorded solution, and the plan behind every hint is a solution. Both are
  checked each time that one is made, by playing the moves. That check itself is only tested.
- A pass earns a grade exactly when none of the key's sugar is on the page. A move of your own while
  there's none makes the sitting yours, and leaves no lump of the key's to replay. No other move,
  rewind or replay changes whose sitting it is. Putting that grade on the report card is only tested.
- Finishing sooner never earns a lower grade, and recording a pass never worsens a best result.

## What's only tested

- That following the hints passes the exam, and that they keep the player's work where they can. The
  search behind them can miss a way, so a hint may say to rewind when you needn't.
- The forecast of an ant's steps, the fading of trails, and the warning that no word fits a line.
  A line can be lost without that warning.
- Which controls make a move and which only replay, and what the teacher and the notice say about
  the key. Random sittings on the page are compared with a model that remembers who made each move.
- That dreams get new questions and ants, which is tested for the first 60.
- Everything on the screen: the controls, the pointer and touch, the text, the saved grades and the
  phone layout. The tests read the canvas's pixels for the ants, the trails, the forecast, the hint,
  and the teacher's shadow and ticks.

The sounds, and the grade and the stamp on the canvas, aren't tested. The word list was written for
this game, so it lacks some real words.

## The code

| In site/src | |
|-|-|
| rules/ | Trails, ants, lines, exams, rewinding, grades and hints. It has no vars or views. |
| exams/ | The set exams, and the maker of dreams. |
| picture/ | What's drawn on the canvas. |
| state/ | The exam on the desk, the address, the saved grades, the keys and the sounds. |
| views/ | The markup, with its styles and its page tests. |

It uses Stet's look, icons, dialog, tooltips and shortcuts. It leaves out three parts that might
have fitted:

- extra/undo, since the timeline jumps to any tick, and rewinding is proved on the game's own history.
- extra/data_table, since the report card is a set of buttons, with nothing to sort or filter.
- toasts, since a hint has to stay up and follow the clock, so notices share its line.
