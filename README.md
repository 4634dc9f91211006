# The Crawling Exam

A puzzle in a web page. In a bad dream about an exam, ants have carried off the letters of your
answers, and are marching them round the page. Pin them with sugar until every line holds a word,
before the teacher collects it. There are twelve set exams, and then numbered dreams that are made
up as you ask for them.

It's written in Stet, whose pages are experimental. It has only been tried in Chromium.

    stet run --watch    # serves it at http://127.0.0.1:8080
    stet test           # needs Chromium, for the page tests
    stet prove
    stet release        # writes the site to site/dist

## How to play

- **Wait a tick** (→) lets the ants march, and **Rewind** (←) takes a tick back.
- **Run the clock** (↑) to replay whatever was rewound, whoever played it, and then wait one tick
  after another.
- **Drag the timeline** to do the same at your own pace. While it has the focus, the arrow keys count
  as dragging it. Rewound moves last until you take a different way, by Wait a tick or by sugar.
- **Click an ant** to drop sugar on it. Typing its letter works too, while it stands in a box.
- **Take it back** is offered when you choose an ant that has its sugar already. It takes that one
  lump off the timeline, and keeps the rest.
- **Point at an ant,** or rest a finger on it, to see where it will go in the next twelve ticks.
  Giving its button in the marching order the focus does the same.
- **Hint** carries on from where you are if it finds a way, and otherwise says how far to rewind.
  **Key** plays the recorded solution, for no grade. **Words** shows what the ants could spell.
- **Exams** opens the report card, which has your grades, your papers in progress and your dreams.
  **Watch my best** there runs the clock through the moves that earned a grade.
- **Back to my paper** leaves the key or your best pass, and **Clean sheet** empties your paper.

Your papers, grades and best passes are kept in the browser. An address such as `?exam=5` or
`?dream=42` opens the same exam for anyone.

## The rules

Where SPEC.md is silent, these were decided here.

- On each tick, the free ants take one step each along their trails, in a fixed order.
- An ant turns back at another ant just as it does at sugar, and steps the other way in the same
  tick. If both ways are blocked, it waits.
- Sugar can go on any free ant, in a box or not. Each lump takes a tick.
- Only pinned letters count. Any of the 6,171 listed words passes, whatever the question, and a word
  that's finished on the last tick is in time.
- Matching or beating the recorded solution earns an A+. It isn't always the fastest there is. The
  ticks from there to the deadline are shared out in thirds, as A, B and C.
- **Next exam** goes by number, even to an exam that you've passed. It only looks for a skipped one
  after the twelfth.
- A collected page is stamped PENCILS DOWN in the tallest strip that has no answer box, and the stamp
  shrinks to fit it. Once it has landed it covers no box, but it may cover trails and the ants on them.
- A paper has at least one line, and no two lines share a box. Every ant starts free, on a trail
  that goes through a box.

Double clicks and taps:

- If a press puts something else under the pointer, a second one on that spot within half a second
  does nothing. That goes for dialogs, the timeline, and an ant that has walked into another's place.
  The same spot is within 10 pixels for a mouse, and 30 for a finger.
- Quick presses on one control all count, and so do keys.

Answers in words:

- A hint, the offer to take a lump back, what a take-back did, and why sugar or a letter was refused
  share one line. If it's off the screen or covered, the page scrolls to it.
- That waits until half a second after your last click or tap, and is called off if you play on.
  Waiting, dropping sugar and rewinding never scroll to that line, even with a hint up.

Taking a lump back:

- Choosing a pinned ant, on the page or in the marching order, stops the clock and makes the offer.
  A page that's passed or collected makes none. Typing a letter only ever drops sugar.
- The offer goes with your next move, rewind or hint, when the clock runs, or when another message
  takes its line.
- By keyboard, choosing the ant takes the focus to that line, and Tab goes on to the button.
- The lump's tick becomes a wait. The other lumps, rewound ones too, keep their ants and their ticks,
  and the ants march again. You stay at your tick, with the clock stopped and no hint.
- The page says which ant was freed, and names each ant whose lump now lands elsewhere. Ants that
  share a letter are named with their numbers.
- It's a move of yours, so it's saved like one, and on your best it makes that page your paper.
- The lumps that are left may spell a pass. Nothing happens after a pass, so the timeline then ends
  there, and you go back to it if you were later. The page says when it passes, and names any lump
  that has left the timeline. The grade is recorded at once, even if the pass is still rewound.

Your paper:

- Each exam and dream keeps your timeline, rewound moves included, and the tick that you're at. It's
  saved whenever either changes, unless another tab has changed it, and opens silently, with the
  clock stopped and no hint.
- It's *in progress* if its timeline has a lump and doesn't end in a pass, so a collected one can be.
- An address that names no exam opens the paper that you last changed, if that's in progress, and
  otherwise the first unpassed exam. Rewinding and Clean sheet are changes, and opening or watching
  isn't. That's settled as the page loads, so the browser's Back returns to the exam that was there.
- **Clean sheet** asks first, and keeps the grade and the best pass. It isn't offered while the paper
  is set aside.

Your best pass, and the report card:

- A grade keeps the moves that earned it, and only a quicker pass replaces them. A grade that has no
  moves gets them when you match or beat it.
- Below the set exams, the card offers the first unpassed dream, and then lists by number every dream
  that's passed or in progress. Choosing the exam that's on the desk leaves the desk as it is.

Watching the key or your best sets your paper aside:

- **Back to my paper**, a reload, or leaving and returning gives it back at the tick that you left.
- Rewinding, dragging and running the clock save nothing, and nor do moves on top of the key's sugar.
  Any other move makes what's on the desk your paper. If the old one is in progress, a warning says
  so for as long as that could happen.
- On your best, going back to the start only rewinds it.
- The warnings and Back to my paper share a strip, which no hint or message replaces, and which stays
  on the screen as you scroll. On a phone it's above the questions, and the exam's advice makes way.

Once the key has been started:

- Rewinding, dragging the timeline and running the clock only replay, even from the start, so that
  the key can be studied.
- If you wait a tick or drop sugar while none of the key's sugar is on the page, the sitting becomes
  your own. All that was rewound leaves the timeline, the notice about the key goes, and a pass is
  graded and recorded as usual. A refused move changes nothing.
- The key's lumps can be taken back too. While any is on the page, that's a move on top of the key's
  sugar, so your paper stays set aside. The key's other lumps are still the key's, and those that you
  dropped by hand are still yours. If it leaves a pass that has only yours, that pass is graded.
- Taking back a lump of yours while none of the key's is on the page makes the sitting your own. The
  key's rewound lumps leave the timeline, and yours stay.
- A page that passes with any of the key's sugar on it earns no grade, and leaves the report card
  alone. The teacher calls it her key if its moves are exactly the key's, and otherwise says that it
  was partly copied. One that runs out of time is collected like any other.
- While none of the key's sugar is on the page, the notice says how to begin your own sitting.
- While any of the key's sugar is on a page that hasn't passed, a warning says that it will earn no
  grade, and to go back to the start. That includes a collected page, which still offers hints.
- Until the sitting is your own, **Back to the start** and **Sit it yourself** hand you your paper
  at tick 0, with its lumps on the timeline.

When there's trouble:

- Tabs keep each other's papers and best passes. If two have the same exam, neither desk changes. So
  Back to my paper gives the paper that this tab set aside, and a reload gives the one that's saved.
- Once another tab has changed this exam's paper, even by rewinding it, then rewinding, dragging and
  running the clock here save nothing. Only a move of yours or Clean sheet replaces that paper, and
  saving then goes on as usual. A move on top of the key's sugar doesn't count.
- While that paper is in progress, a warning says that a move will replace it.
- A saved paper or best pass that's unreadable, or that the rules don't allow, is dropped alone. A
  best pass is dropped too if it doesn't take the ticks on the report card. The grade stays.
- If the report card has missed a pass that's saved, it takes it when that exam is opened.
- If the browser can't save, the page says so, and keeps your papers until it's closed or reloaded.
- Those two warnings stay at the top of the screen for as long as they're true, however you scroll.
  They lie over the game's title, so that they move no control, and they hide no other warning.

## Limits

- Hints drop no sugar outside the boxes, apart from the key's own. So in Athletics they often say to
  rewind a page that could still pass.
- "No word fits now" is only about words. It ignores the time that's left, the order of the ants and
  the other lines, so most lost pages don't get it.
- The word list was written for this game, and lacks some real words, such as SOT and TAM.
- A dream's grade from before papers were kept needs the dream to be made again. The report card
  lists it at once with its ticks, and fills in the letter. That took six seconds for 200 dreams, and
  is only done once.
- A key that's had a lump taken back is still called the key before that lump's tick.
- On a small phone that's on its side, such as 844 by 390, the canvas is taller than the screen.
- On a phone that's scrolled down, a warning or the strip with Back to my paper can lie over the top
  of the canvas. An open dialog lies over them both.
- The browser has no lock on what's saved, so two tabs that save one paper within a few milliseconds
  may not notice each other.
- The browser gives a site about 5 MB, which is room for a few thousand dreams. If it's killed, it
  may lose the last minute of saves.

## What's proved

These hold for every exam, set or dreamed, and every series of moves. The claims are in
site/src/rules, apart from those on what the page does, which are beside the code that does it. Most
say nothing about a call that panics or runs out of memory.

Throughout, three things are only tested: that each control applies the right rule, to the right ant
and tick; that the result shows on the screen; and that it's saved when it should be, and kept by
the browser.

**The ants**

- No two ants ever share a square, and each stays on its trail, which is a closed loop.
- In a tick, each free ant steps on, turns back or waits as described above, going by where the
  earlier ants have moved to and where the later ones still are. No ant jumps or changes its letter.
- Sugar pins just the ant that it's dropped on, where it stands, and no later tick moves that ant.
  An ant has at most one lump on a timeline.

**The timeline**

- Rewinding gives back every position, direction and lump of sugar that the page had at that tick,
  and waiting or dropping sugar never changes an earlier tick.
- On your own paper or your best, making a rewound move again keeps the later ones. That isn't so on
  a timeline that's still the key's, even for moves that you made there.
- Replaying spends a tick on the move that was rewound, or on a wait if there's none. Going forward
  gets to the tick that was asked for, unless the page passes or is collected first, and stops there.
- Replaying removes and changes no lump on the timeline, and running the clock never makes a move of
  yours.

**Taking a lump back**

- A lump can be taken back exactly when it's on the page, and the page is neither passed nor
  collected.
- It changes no move, position or direction before its tick. Afterwards, at every tick, the ants are
  just where the remaining moves would put them.
- Its tick becomes a wait, every other move keeps its tick, and you stay at yours, with just two
  exceptions. If the lumps that are left pass sooner, the timeline ends there, and you can't be later.
  If none of the key's sugar was on the page, the key's rewound lumps go.
- No lump of the key's becomes yours by it, and none of yours becomes the key's.
- A lump counts as landing elsewhere exactly when it's still on the timeline, on a different square.

**Your paper**

- A saved paper reads back as just that paper: every position, direction and lump at every tick, and
  the tick that it was left at.
- Saved moves are accepted exactly when the rules allow them all, and the saved tick is on their
  timeline.
- A timeline that's still the key's is never your paper, and can't be saved as a paper or a best pass.
- Watching the key or your best sets your paper aside unchanged. Rewinding, replaying and moves on
  top of the key's sugar leave it so, and any other move makes what's on the desk your paper.
- Going back to the start keeps your paper's moves. It hands you that paper from the key, and only
  rewinds your best.
- A paper counts as in progress exactly when its timeline has a lump and doesn't end in a pass.
  If such a paper is set aside, or is known to be another tab's, the rules call for a warning before
  a move replaces it.
- Only a move, a take-back or Clean sheet can take a lump off the saved paper. Any other save of a
  paper first reads the one that's saved, and keeps all of its moves. That rests on Stet's
  experimental model of a page. It's only tested that a refused move, or one on top of the key's
  sugar, saves nothing, and that no other kind of save is filed under a paper's name.

**Passing**

- A line's boxes run to the right from its start, and a square counts as a box exactly when it's
  one of those.
- An exam is passed exactly when the pinned ants spell a listed word on every line. No move is made
  after that, or after the deadline, and no page passes by waiting.
- Moves count as a solution exactly when playing them on a fresh page passes. So playing an exam's
  key by hand passes, with an A+, and replaying it ends in a pass.
- A hint gives the next lump of its plan, with when and where to drop it. If you've left the plan,
  it says to rewind to just where you did.
- Once a line gets "No word fits now", no more waiting or sugar can put a listed word on it.
  Rewinding or taking a lump back may still save it.

**Grades**

- A pass earns a grade exactly when none of the key's sugar is on the page.
- A sitting that began as the key becomes yours in just two ways: you move while none of the key's
  sugar is on the page, or a take-back leaves a pass with only your lumps. No lump of the key's is
  then left to replay.
- The grade is the one that the rules above give for the ticks that the pass took, and finishing
  sooner never earns a lower one.
- The report card takes a sitting only if it has earned a grade, and keeps the fewer of its ticks
  and the best so far. No other exam's result changes.
- A best pass can only be watched if it's your own solution, and takes just the ticks on the report
  card. A pass's moves are chosen for keeping exactly when they match the card, and are quicker than
  any that are kept.
- Every wait or lump that you play is made whenever the rules allow it. If it earns a grade, or a
  take-back leaves a timeline that ends in one, that pass is entered on a report card. That this is
  the saved card, with your earlier results on it, is only tested.
- Only six functions save anything: those for a move, a take-back, a paper, a missed pass, a dream's
  row on the card and the mute button. This and the rule above rest on Stet's experimental model of
  a page.
- Rewinding, replaying, taking a lump back, opening a paper and watching your best never turn up a
  graded pass that the report card has missed. That's proved of a short model of the desk, which
  calls the real rules. That the desk does as the model does is only tested.
- Each frame draws a grade exactly when the page has passed: the one that was earned, or "?!" if the
  key's sugar is on it. It draws the stamp exactly when the page has been collected.

**Sound**

- Each sound is sent to the speaker exactly when the sound is on, and nothing else uses the speaker.

## What's checked each time

It's proved that nothing gets past these checks, but not that anything passes them.

- Each paper is checked as it's made: that it has lines, that they don't overlap, that no ant starts
  pinned, that every trail goes through a box, and that its key is a solution. A set exam that fails
  stops the build. A dream that fails is drawn again, and after 1,000 tries a set exam takes
  its place, saying "You have been in this room before, and nothing has changed." That happens to four
  of the 999,999 dreams, such as 390037.
- The plan behind each hint is checked to be a solution. If it isn't, the hint follows the key.

## What's only tested

- That following the hints passes the exam, and that they keep the player's work where they can. In
  the first six exams, they're compared with a search of every way to fill the boxes. A hint may still
  say to rewind when you needn't: its search drops no sugar outside the boxes, which Athletics needs,
  and can miss a way on a crowded page.
- The forecast of an ant's steps, and the fading of trails. It's proved that an ant stays on the
  stretch that's worked out for it, but not that the stretch is no longer than it should be.
- That the warning that no word fits is ever given. A line can be lost without it.
- Which controls make a move and which only replay, and what the teacher, the notice and the warning
  say about the key. Random clicks and key presses are compared with a model that remembers who made
  each move.
- That dreams get new questions and ants, and that a number gives the same dream as it always has.
  Both are tested for the first 60. The four that fall back on History are tested too, and so is that
  a dream says its questions have changed only when they have.
- That each set exam keeps the title that its grade is saved under.
- That tabs which are open at once keep each other's results, papers and best passes, and that one
  hears of another's change in time to warn. Random play in two tabs is compared with the same model.
- What's saved, and when. Random moves, lumps taken back, reloads, clean sheets and watching are
  compared with the same model. Damaged saves, full storage, that Clean sheet asks first and which
  exam an address opens have tests of their own.
- The dreams on the report card. Each row comes from a saved note, which is made again if the dream's
  grade, paper or best pass has changed since.
- Everything on the screen: the controls, the pointer and touch, the text, the saved grades and the
  phone layout. The tests read the canvas's pixels for the ants, the trails, the forecast, the hint,
  and the teacher's shadow, ticks, grade and stamp.
- That a double click or tap acts only on what it was aimed at. At five sizes, a player who presses
  twice on each control that makes way for another is compared with one who presses once.
- That every warning is on the screen and clear of the others, and that each answer in words comes
  into view, at five sizes and from either end of the page.
- That the stamp covers no box. That's read from the canvas for every set exam and four dreams, and
  the first 60 dreams are checked to have their boxes where a set exam has.
- Which notes each move plays. The tests listen at a fake speaker, so none checks what the browser
  makes of them.

Two things were only tried by hand, in the built site: coming Back from another site to a page that
the browser had kept, and a browser that allows no storage at all.

## The code

| In site/src | |
|-|-|
| rules/ | Trails, ants, lines, exams, rewinding, papers, grades and hints. It has no vars or views. |
| rules/proofs/ | The lemmas behind an ant's reach and the warning that no word fits. |
| exams/ | The set exams, and the maker of dreams. |
| picture/ | What's drawn on the canvas. |
| state/ | The exam on the desk, the address, what's saved, the keys, double presses and the sounds. |
| views/ | The markup, with its styles and its page tests. |

It uses Stet's look, icons, dialog, tooltips and shortcuts. It leaves out four parts that might
have fitted:

- extra/undo, since the timeline jumps to any tick, a lump can be taken out of its middle, and both
  are proved on the game's own history.
- extra/data_table, since the report card is a set of buttons, with nothing to sort or filter.
- toasts, since a hint has to stay up and follow the clock, so notices share its line. The
  warnings have to stay up too, and Take it back has to go with the next move. Stet's own notice of a
  failed save is turned off, since it covered that line and the strip above it.
- storage.records, since it loads after the page does, and a paper has to be there as it opens. Each
  paper and best pass has its own key in the browser's storage instead.
