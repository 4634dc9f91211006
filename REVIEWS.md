# Reviews

## 2027-01-09, at c0749b2

I found two small bugs, both in Take it back on a phone, and none in the rules, grades or saving.

I tried the released site in Chromium, with touch emulated for phones:

- About 4,700 random moves, drags, take-backs, reloads, keys and best passes in the set exams, with
  350 take-backs and 53 recorded passes among them. A model written apart from the program agreed on
  the tick, the lines, the timeline, the lumps named as moved, and the saved paper and best pass.
- Double clicks and taps on the passing ant and on Take it back, and whether choosing an ant moves
  the marching order, at widths from 320 up.
- Take it back by keyboard, keys with a dialog open or a modifier held, and the browser's Back while
  Clean sheet is asking.
- Two tabs on one exam, a report card cut short, full storage, and addresses that name no exam.
- Hints on the most crowded pages, which took at most 0.3 s, and following them through four dreams.

A dot below is Wait a tick, and a letter is sugar on that ant. Each case starts with nothing saved.

### Bugs

Both begin the same way. On a phone, pass Spelling by `. . . T . N . A`, choose Watch my best, drag
to tick 7, and tap T on the page.

1. **A double tap on Take it back can send you to the deadline.** At 390 by 844, tap the middle of
   Take it back twice, about 0.2 s apart.
   - Right: tick 7, with A rewound and "T is free again. No other lump has moved." The ticket says
     "I stay where I am", and that's what the same taps give on your own paper.
   - Seen: the first tap moves the timeline under the finger, and the second drags it. It's tick 23
     of 24, A's lump is replayed, that's saved, and the message is gone. At 360 by 740, from tick 6,
     the page is collected. Rewinding mends either.
   - At 390 by 664, Wait a tick comes under the left of the button. A quick second tap did nothing,
     but one after 0.7 s waited a tick, which threw A's rewound lump away.
2. **What Take it back did can be said out of sight.** At 390 by 664, tap Take it back once.
   - Right: the message is in view, as the offer was. The ticket has the page say which ant was freed
     and which lumps have moved, and says that it must work on a phone.
   - Seen: the page jumps by 84 pixels, which leaves the message wholly below the screen, and it
     doesn't scroll to it.
   - It's hidden on your own paper too, if the take-back passes. In Biology at that size, play
     `T . . . . . . . A B . . . . . . R`, drag to tick 20, and take back T. The verdict covers the
     timeline and the message, so nothing in view says that R has moved, or why it's now tick 17.

### For the owner to decide

I saw each of these. README.md allows them, but they could hurt a player.

- **A stale tab can wipe a paper, with no warning.** Open Arithmetic and wait a tick. In a second
  tab, play on with `. . . E . N . . . . T M S`. Press Rewind in the first tab, and reload the
  second. The paper is blank, and its five lumps can't be got back.
- **Lumps of your own that began on the key are easily lost.** In Arithmetic, watch the key, drag to
  tick 5, play `U . . M` and take back E. Only your lumps are left, but nothing is saved, though the
  ticket says that a take-back is saved. Drag to tick 7 and wait a tick, just as you did before. M's
  rewound lump goes, where on your own paper it would stay.
- **A changed key is still called the key.** In Spelling, watch the key, drag to tick 7, take back T,
  and drag to tick 2. The page says "This is the answer key", with T's lump missing from it.
- **A take-back that passes can cost your place.** The Biology case above goes from tick 20 to tick
  17, where the ticket says "I stay where I am".
- **A hint can say to rewind a page that could pass.** In Athletics, `. . .` gets "I'd rewind 1
  tick", but `. Z . . . J . M P . . . . U` passes from there.

## 2027-01-09, second review, at 2d8d5c3

I found three more bugs, and the first loses a paper. None is in the rules or the grades.

I looked where the review above didn't, in the released site in Chromium, with touch emulated:

- Double clicks and taps on Watch it, Watch my best, Cancel, the report card's rows, Sit it again
  and Next exam. The last two were harmless.
- Short laptop windows and phones on their side, and whether messages and warnings are in view.
- Held keys, keys after the focused button has gone, the timeline's own keys, other keyboard
  layouts, and odd text in Words.
- Back to a page that the browser had kept while another exam was passed, a browser that allows no
  storage, and the site served from a subfolder.
- 150 random dreams, each passed by following the hints after one random lump. Each opened within
  0.6 s. Every dream question's answer is a listed word.

Moves are written as above, and a number is sugar on that ant of the marching order. Each case
starts with nothing saved.

### Bugs

1. **A double click that closes a dialog can drop sugar, and wipe your paper.** At 390 by 844, play
   `. T . . M N . . . . . . 5 R A 8` in Astronomy, which is one lump from a pass. Tap Key, and then
   tap the middle of Watch it twice, about 0.15 s apart.
   - Right: the key plays and the paper is kept, as with one tap. The dialog has just said "Your
     paper is set aside, and you can go back to it", and the player chose no ant.
   - Seen: it's tick 2, with "N is pinned outside the boxes", and that's saved as the paper. The
     seven lumps are gone, there's no Back to my paper, and a reload doesn't bring them back. The
     warning that a move will replace the paper was only up between the taps.
   - Gaps of 0.1 to 0.3 s all lost it, and so did a mouse at 1366 by 650, up to 0.2 s. It takes an
     ant under the pointer, so it varies with the exam, the window and the timing. At 390 by 844 it
     lost two of the twelve set exams, and in the other ten it stopped the key at tick 1.
   - **Watch my best** does it too. At 1280 by 800, pass Philosophy by
     `. . . 11 . . 6 10 . . 9 8 5 . . . 1 . . . 13 2 3 . 4 7`. Drag to tick 0, and play a wait and
     then those moves without the last. Open Exams, and double click Watch my best. One stray lump
     replaces the paper's eleven.
   - So does **Cancel**, which should change nothing. At 1280 by 800, play `. . E . O M . R` in
     Music, and go back to the start. Choose Clean sheet, and double click Cancel. N is pinned, and
     the four rewound lumps are gone for good.
   - So does **an exam on the report card**. At 1920 by 1000, play `. . . T . N` in Spelling, and go
     back to the start. From Biology, open Exams and double click Spelling. N is pinned at tick 1,
     and both rewound lumps are gone.
2. **On a phone, the warning that nothing is being saved is out of sight.** At 390 by 844, open
   Arithmetic, fill the site's storage, and play `. . . . E . N . . . . T M S`.
   - Right: the warning is in view, as it is on a laptop. README.md has "If the browser can't save,
     the page says so."
   - Seen: the screen has the whole game, down to the marching order, and no warning. That begins 43
     pixels below the screen, where nothing in play takes you. A reload gives a blank paper.
     Spelling and Philosophy hide it too.
3. **In a short window, Hint seems to do nothing.** At 1280 by 595, play `1 3` in Philosophy, and
   click Hint.
   - Right: the hint comes into view, as the offer to take a lump back does on the same line.
   - Seen: "I'd rewind 2 ticks" is wholly below the screen, the page doesn't scroll, and nothing on
     the canvas shows it. The same happens on a phone on its side, at 932 by 430, after `T N` in
     Spelling. Scrolling down finds it.

### For the owner to decide

- **A smaller phone on its side can't show the whole page.** At 844 by 390, the canvas is 533 pixels
  tall. With Wait a tick on the screen, Philosophy's first line is off it, so you scroll up and down
  for each tick there. README.md doesn't mention it.
