@import "stet/look";

@palette { color: #f0b94d }

:root {
  --font-heading: Georgia, "Times New Roman", serif;
  --night: #1a1530;
  --paper: #f8f2e2;
  --ink: #2a2440;
  --faint-ink: #655e78;
  --red-pen: #c62832;
  --lamp: #f0b94d;
  background: var(--night);
}

.dream {
  min-height: 100dvh;
  padding: 0 1.25rem 1rem;
  background:
    radial-gradient(60rem 38rem at 55% 35%, #4a3a6b, transparent),
    radial-gradient(40rem 30rem at 0 100%, #3a1f45, transparent),
    var(--night);
}

/* The two pages of the booklet lie side by side, as large as the window allows. */
.dream {
  --left-page: 23rem;
  --right-page: clamp(28rem, min((100dvh - 12.5rem) * 1.2, 100vw - 26.5rem), 64rem);
  display: grid;
  grid-template-columns: calc(var(--left-page) + var(--right-page));
  place-content: start center;
}

main {
  display: grid;
  grid-template:
    "questions board" 1fr
    "roster board" auto
    "clock clock" auto
    "warning warning" auto
    "status status" auto / var(--left-page) var(--right-page);
}

.questions { grid-area: questions; padding: 1.4rem 1.6rem 0; border-radius: 0.5rem 0 0 }
.roster, .verdict { grid-area: roster; padding: 0.6rem 1.6rem 1rem; border-radius: 0 0 0 0.5rem }
.clock { grid-area: clock }

.questions, .roster, .verdict {
  background: linear-gradient(to left, #2a244030, transparent 1.6rem), var(--paper);
  color: var(--ink);
  font-family: var(--font-heading);
}

.board {
  grid-area: board;
  display: grid;
  align-items: end;
  overflow: hidden;
  border-radius: 0 0.5rem 0.5rem 0;
  background: var(--paper);
}

canvas { display: block; width: 100%; aspect-ratio: 6 / 5; touch-action: manipulation; user-select: none }

canvas.aiming { cursor: pointer }

/* The strip with Back to my paper stops below a warning that's at the top of the screen. */
.dream:has(.warnings p) .set-aside { top: 3rem }

dialog.confirm { background: #2c2348 }

@media (max-width: 54rem) {
  .dream { grid-template-columns: minmax(0, 40rem); padding-inline: 0.5rem }
  main { display: flex; flex-direction: column }
  .questions, .roster, .verdict { padding: 0.7rem 0.9rem; background: var(--paper) }
  .questions { border-radius: 0.5rem 0.5rem 0 0 }
  .board { border-radius: 0 0 0.5rem 0.5rem }
  .roster, .verdict { border-radius: 0.5rem }
  .verdict.passed { position: sticky; bottom: 0.5rem; box-shadow: 0 0 1.5rem var(--night) }
}
