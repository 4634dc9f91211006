# Reviews

## 2027-01-09, at c0749b2

I found two small bugs, both in Take it back on a phone, and none in the rules, grades or saving.

I tried the released site in Chromium, with touch emulated for phones:

- About 4,700 random moves, drags, take-backs, reloads, keys and best passes in the set exams, with
  350 take-backs and 53 recorded passes among them. A model written apart from the program agreed on
  the tick, the lines, the timeline, the lumps named as moved, and the saved paper and best pass.
- Double clicks and taps on the passing ant and on Take it back, and whether choosing an ant moves
  the marching order, at widths from 320 up.
- Take it back by keyboard, keys with a dialog open or a modifier held, and the browser's Back while
  Clean sheet is asking.
- Two tabs on one exam, a report card cut short, full storage, and addresses that name no exam.
- Hints on the most crowded pages, which took at most 0.3 s, and following them through four dreams.

A dot below is Wait a tick, and a letter is sugar on that ant. Each case starts with nothing saved.

### Bugs

Both begin the same way. On a phone, pass Spelling by `. . . T . N . A`, choose Watch my best, drag
to tick 7, and tap T on the page.

1. **A double tap on Take it back can send you to the deadline.** At 390 by 844, tap the middle of
   Take it back twice, about 0.2 s apart.
   - Right: tick 7, with A rewound and "T is free again. No other lump has moved." The ticket says
     "I stay where I am", and that's what the same taps give on your own paper.
   - Seen: the first tap moves the timeline under the finger, and the second drags it. It's tick 23
     of 24, A's lump is replayed, that's saved, and the message is gone. At 360 by 740, from tick 6,
     the page is collected. Rewinding mends either.
   - At 390 by 664, Wait a tick comes under the left of the button. A quick second tap did nothing,
     but one after 0.7 s waited a tick, which threw A's rewound lump away.
2. **What Take it back did can be said out of sight.** At 390 by 664, tap Take it back once.
   - Right: the message is in view, as the offer was. The ticket has the page say which ant was freed
     and which lumps have moved, and says that it must work on a phone.
   - Seen: the page jumps by 84 pixels, which leaves the message wholly below the screen, and it
     doesn't scroll to it.
   - It's hidden on your own paper too, if the take-back passes. In Biology at that size, play
     `T . . . . . . . A B . . . . . . R`, drag to tick 20, and take back T. The verdict covers the
     timeline and the message, so nothing in view says that R has moved, or why it's now tick 17.

### For the owner to decide

I saw each of these. README.md allows them, but they could hurt a player.

- **A stale tab can wipe a paper, with no warning.** Open Arithmetic and wait a tick. In a second
  tab, play on with `. . . E . N . . . . T M S`. Press Rewind in the first tab, and reload the
  second. The paper is blank, and its five lumps can't be got back.
- **Lumps of your own that began on the key are easily lost.** In Arithmetic, watch the key, drag to
  tick 5, play `U . . M` and take back E. Only your lumps are left, but nothing is saved, though the
  ticket says that a take-back is saved. Drag to tick 7 and wait a tick, just as you did before. M's
  rewound lump goes, where on your own paper it would stay.
- **A changed key is still called the key.** In Spelling, watch the key, drag to tick 7, take back T,
  and drag to tick 2. The page says "This is the answer key", with T's lump missing from it.
- **A take-back that passes can cost your place.** The Biology case above goes from tick 20 to tick
  17, where the ticket says "I stay where I am".
- **A hint can say to rewind a page that could pass.** In Athletics, `. . .` gets "I'd rewind 1
  tick", but `. Z . . . J . M P . . . . U` passes from there.
