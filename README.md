# The Crawling Exam

This is a puzzle game in a web page. In a bad dream about an exam, ants have carried off the letters
of your answers, and are marching them round the page. You pin them with sugar until every line
holds a word, before the teacher collects the page. There are twelve set exams, and then numbered
dreams that are made up as you ask for them.

It's written in Stet, whose pages are experimental, and it has only been tried in Chromium.

## Pass your first exam

You need Stet, and node 22.15 or later. Run this in the project's folder:

    stet run --watch

Open http://127.0.0.1:8080. A new player starts with Spelling, whose answer is ANT.

1. Click **Wait a tick** three times. T is now standing in the last box, so click it to pin it.
2. Wait one more tick, and click N in the middle box.
3. Wait one more, and click A in the first box.

You've passed in 8 ticks, and the teacher gives you an A+. **Next exam** takes you on to Biology.

## The controls

- **Wait a tick** (→) lets the ants march, and **Rewind** (←) takes a tick back.
- **Run the clock** (↑) replays whatever was rewound, whoever played it, and then waits one tick
  after another. Dragging the timeline does the same at your own pace, and so do the arrow keys
  while it has the focus.
- Click an ant, on the page or in the marching order, to drop sugar on it. Typing its letter works
  too, while it stands in a box.
- Point at an ant, rest a finger on it or give its button the focus to see its next twelve ticks.
- **Hint** carries on from where you are if it finds a way, and otherwise says how far to rewind.
  **Words** shows what the ants could spell, and **Key** plays the recorded solution.
- **Exams** opens the report card, which has your grades, your papers in progress and your dreams.
  **Watch my best** there plays the moves that earned a grade.

An address such as `?exam=5` or `?dream=42` opens the same exam for anyone.

## The rules

These fill in what SPEC.md leaves open. A *move* is waiting a tick, dropping a lump of sugar or
taking one back. Rewinding, dragging the timeline and running the clock only *replay*. A lump that's
been rewound is still on the *timeline*, but isn't on the *page*. Your *paper* is your own timeline
for an exam, with the tick that you're at.

### Ants and sugar

- On each tick, the free ants take one step each along their trails, in a fixed order.
- An ant turns back at sugar or at another ant, and steps the other way in the same tick. If both
  ways are blocked, it waits.
- Sugar can go on any free ant, in a box or not, and each lump takes a tick.
- Rewound moves last until you take a different way, by waiting or by sugar. A refused move changes
  nothing.
- An exam has at least one line, and no two lines share a box. Every ant starts free, on a trail
  that goes through a box.

### Passing, and who earns a grade

- Only pinned letters count. Any of the 6,171 listed words passes, whatever the question, and a word
  that's finished on the last tick is in time. Nothing happens after a pass.
- A pass earns a grade unless some of the key's sugar is on the page. The grade is recorded as soon
  as the timeline ends in that pass, even if a take-back has left it still rewound.
- A pass that has the key's sugar leaves the report card alone. The teacher calls it her key if its
  moves are exactly the key's, and otherwise says that it was partly copied.
- Matching or beating the key earns an A+, though the key isn't always the fastest way. The ticks
  from there to the deadline are shared out in thirds, as A, B and C.
- A grade keeps the moves that earned it as your best pass, and only a quicker pass replaces them. A
  grade that has no moves gets them when you match or beat it.
- Any page that runs out of time is collected, and still offers hints. It's stamped PENCILS DOWN in
  the tallest strip that has no answer box. The stamp shrinks to fit, so once it has landed it
  covers no box, but it may cover trails and ants.

### Taking a lump back

- Choosing a pinned ant stops the clock and offers **Take it back**, unless the page is passed or
  collected. By keyboard, the focus goes to the offer's line, and Tab goes on to the button. Typing
  a letter makes no offer.
- The offer goes with your next move, rewind or hint, when the clock runs, or when another message
  takes its line.
- The lump's tick becomes a wait, and the ants march again. The other lumps, rewound ones too, keep
  their ants and their ticks. You stay at your tick, with the clock stopped and no hint.
- If the lumps that are left spell a pass, the timeline ends there, and you go back to it if you
  were later.
- The page names the ant that was freed, each whose lump now lands elsewhere and each whose lump has
  left the timeline, and says when it passes. Ants that share a letter are named with their numbers.

### Your paper

- Each exam and dream has its own paper, which is saved in the browser whenever it changes. It opens
  silently, with the clock stopped and no hint.
- It's *in progress* if its timeline has a lump and doesn't end in a pass, so a collected one can
  be.
- **Clean sheet** asks first, and then empties it. The grade and the best pass are kept.
- Watching the key or your best *sets your paper aside*, and Clean sheet isn't offered meanwhile.
  **Back to my paper**, a reload, or leaving and returning gives it back at the tick that you left.
- From the key, **Back to the start** and **Sit it yourself** hand you your paper at tick 0, with
  its lumps on the timeline. On your best, going back to the start only rewinds it.
- Tabs keep each other's papers and best passes. If two have the same exam, neither desk changes. So
  Back to my paper gives the paper that this tab set aside, and a reload gives the one that's saved.

### What a move replaces

- A move makes what's on the desk your paper, and saves it. That replaces a paper that's set aside,
  or one that another tab has saved.
- The one exception is a move that's made while any of the key's sugar is on the page, even one that
  takes that sugar back. It replaces no paper and saves none. Lumps that you drop there by hand are
  yours, and the key's others stay the key's.
- Any other move on the key begins your own sitting, as the message line says. After a wait or a
  lump, all that was rewound leaves the timeline. After a take-back, only the key's rewound lumps
  do.
- Replaying the key or your best saves nothing, so they can be studied even from the start. Once
  another tab has changed this exam's paper, even by rewinding it, replaying here saves nothing
  until a move or Clean sheet has replaced that paper.

### When the page warns

- It warns for as long as a move would replace a paper that's in progress.
- While the key's sugar is on a page that hasn't passed, even a collected one, it warns that there
  will be no grade, and says to go back to the start.
- It warns for as long as the browser can't save. Your papers then last until the page is closed or
  reloaded.
- A warning stays on the screen however you scroll, and no hint, message or other warning hides it.
- While your paper is set aside, the first two warnings share a strip with Back to my paper. On a
  phone that's above the questions, and the exam's advice makes way. In every other case a warning
  lies over the game's title, so that it moves no control.

### Messages and double presses

- A hint, the offer, what a take-back did, and why sugar or a letter was refused share the message
  line. If it's off the screen or covered, the page scrolls to it half a second after your last
  click or tap, unless you play on. Waiting, dropping sugar and rewinding never scroll to it, even
  with a hint up.
- If a press puts something else under the pointer, a second one on that spot within half a second
  does nothing. That goes for dialogs, the timeline, and an ant that has walked into another's
  place. The same spot is within 10 pixels for a mouse, and 30 for a finger.
- Quick presses on one control all count, and so do keys.

### Which exam opens

- An address that names no exam opens the paper that you last changed, if that's in progress, and
  otherwise the first unpassed exam. Rewinding and Clean sheet are changes, and opening or watching
  isn't. That's settled as the page loads, so the browser's Back returns to the exam that was there.
- **Next exam** goes by number, even to an exam that you've passed. It only looks for a skipped one
  after the twelfth.
- Below the set exams, the report card offers the first unpassed dream, and then lists by number
  every dream that's passed or in progress. Choosing the exam that's on the desk leaves it as it is.

### Damaged saves

- A saved paper or best pass that's unreadable, or that the rules don't allow, is dropped alone. So
  is a best pass that doesn't take the ticks on the report card. The grade stays.
- If the report card has missed a pass that's saved, it takes it when that exam is opened.

## Limits

- A hint may say to rewind a page that could still pass. It can miss a way on a crowded page, and it
  drops no sugar outside the boxes apart from the key's own, though Athletics needs some.
- "No word fits now" is only about words. It ignores the time that's left, the order of the ants and
  the other lines, so most lost pages don't get it.
- The word list was written for this game, and lacks some real words, such as SOT and TAM.
- A key that's had a lump taken back is still called the key before that lump's tick.
- On a small phone that's on its side, such as 844 by 390, the canvas is taller than the screen.
- On a phone that's scrolled down, a warning or the strip with Back to my paper can lie over the top
  of the canvas. An open dialog lies over them both.
- A dream's grade from before papers were kept needs the dream to be made again. The report card
  lists its ticks at once, and fills in the letter. That's done once, and took six seconds for 200.
- Two tabs that save one paper within a few milliseconds may not notice each other.
- The browser gives a site about 5 MB, which is room for a few thousand dreams. If it's killed, it
  may lose the last minute of saves.

## What's proved

These hold for every exam and every series of moves, though most say nothing about a call that
panics or runs out of memory. Most are about the rules themselves, and not about how the page uses
them. Those marked † rest on Stet's experimental model of a page.

- **The ants** step, turn back and wait as the rules say. They never share a square, leave their
  trails, jump or change their letters. Sugar pins just the ant that it's dropped on, where it
  stands, and that ant neither moves again nor takes a second lump.
- **Rewinding** gives back every position, direction and lump. Waiting or dropping sugar changes no
  earlier tick, and making a rewound move again keeps the later ones, unless the timeline is still
  the key's.
- **Going forward** spends each tick on the move that was rewound, or else on a wait, until it gets
  to the tick that was asked for or the exam is over. It changes no lump, and running the clock
  never makes a move of yours.
- **A take-back** is allowed just when the rules say, and does to the timeline just what they say.
  Nothing before its tick changes, the ants are always where the remaining moves put them, and no
  lump changes owner. A lump counts as landing elsewhere exactly when it's still on the timeline, on
  a different square.
- **A page passes** exactly when the pinned ants spell a listed word in every line's boxes. No move
  is made after that or after the deadline, and no page passes by waiting. Playing an exam's key by
  hand passes, with an A+.
- **A hint** gives the next lump of its plan, with when and where to drop it, or says to rewind to
  just where you left the plan. Once a line gets "No word fits now", no more waiting or sugar can
  put a listed word on it.
- **A grade** is earned just when the rules say, and is the one that they give for its ticks, so
  finishing sooner never earns a lower one. The report card takes only earned grades, keeps the
  fewest ticks, and changes no other exam's result.
- **A best pass** can only be watched if it's your own solution, in just the ticks on the card. Its
  moves are chosen for keeping just when the rules say.
- **Every pass that a move earns** is entered on a report card, and every wait or lump that the
  rules allow is made.† In a short model of the desk, which calls the real rules, nothing else that
  you do turns up a graded pass that the card has missed.
- **A saved paper** reads back exactly, and saved moves are accepted just when the rules allow them.
  A timeline that's still the key's can't be saved as a paper or a best pass.
- **Your paper** is set aside and given back unchanged, and a move replaces it just when the rules
  say. It counts as in progress just when they say, too. If it's in progress, or another tab's is
  known to be, they call for a warning before it's replaced.
- **Only a move or Clean sheet** can take a lump off the saved paper. Any other save of a paper
  first reads the saved one, and keeps all of its moves. Only the six functions that app.stet lists
  save anything.†
- **Each frame** draws the grade that was earned, or "?!" for a copied pass, exactly when the page
  has passed, and the stamp exactly when it's collected. Each sound goes to the speaker exactly when
  the sound is on, and nothing else uses the speaker.

Two things are checked each time instead. It's proved that nothing gets past these checks, but not
that anything passes them.

- Each exam is checked as it's made, against the rules for its lines and ants, and that its key
  passes. A set exam that fails stops the build. A dream that fails is drawn again, and after 1,000
  tries a set exam takes its place, saying "You have been in this room before, and nothing has
  changed." That happens to four of the 999,999 dreams, such as 390037.
- The plan behind each hint is checked to be a solution. If it isn't, the hint follows the key.

## What's only tested

- It's only tested that each control applies the right rule to the right ant and tick, and that the
  teacher, the messages and the warnings say the right things.
- So is what's saved, and when: that a refused move or one on the key's sugar saves no paper, that
  nothing else is filed under a paper's name, that a pass goes on the saved card, and that tabs keep
  each other's work and hear of it in time to warn. Random play, in one tab and in two, is compared
  with a plain model. Damaged saves, full storage, the dreams' rows on the card and which exam an
  address opens have tests of their own.
- Tests follow the hints to a pass, and in the first six exams compare them with a search of every
  way to fill the boxes. They also check the forecast of an ant's steps, that a trail fades where no
  ant can reach, and that "No word fits now" is ever said.
- The first 60 dreams are tested to have new questions and ants, and to be the same as they've
  always been. The four that fall back on History are tested too, and so are the titles that grades
  are saved under.
- All that's on the screen is only tested, partly by reading the canvas's pixels. Warnings,
  scrolling to an answer and double presses are each tried in five or six sizes of window. The stamp
  is checked on every set exam and four dreams.
- A fake speaker hears which notes each move plays, so no test checks what the browser makes of
  them.

Coming Back to a page that the browser had kept, and a browser that allows no storage at all, were
only tried by hand.

## The code

Run `stet prove` for the claims, and `stet test` for the tests, which need Chromium. `stet release`
writes the site to site/dist.

| In site/src | What's there |
|-|-|
| rules/ | The rules and most of the claims, with no vars or views. The longer lemmas are in proofs/. |
| exams/ | The set exams, and the maker of dreams. |
| picture/ | What's drawn on the canvas. |
| state/ | What the page remembers and saves. Start at controls.stet, which drives the desk, the clock and the message line. |
| views/ | The markup, with its styles and its page tests. |
| player.tests | The helpers that the page tests share. |
| desk_model.tests | The plain model that random play is compared with. |

An `Exam` is a printed `Puzzle` with its key, and a `Sitting` is one timeline for it. `Papers` says
which sitting is on the desk and which is the player's paper. Spec functions and the models (`sat`,
`after_events` and the tests' `Model`) repeat the code that they check on purpose, so keep them
apart from it.

The page uses Stet's look, icons, dialog, tooltips and shortcuts. It leaves out four parts that
might have fitted:

- It has no extra/undo, since the timeline jumps to any tick, a lump can be taken out of its middle,
  and both are proved on the game's own history.
- It has no extra/data_table, since the report card is a set of buttons, with nothing to sort or
  filter.
- It has no toasts, since hints and warnings have to stay up, and Take it back has to go with the
  next move. Stet's own notice of a failed save is turned off, since it covered the message line.
- It has no storage.records, since that loads after the page does, and a paper has to be there as it
  opens. Each paper and best pass has its own key in the browser's storage instead.
