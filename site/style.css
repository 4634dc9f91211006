@import "stet/look";

@palette { color: #f0b94d }

:root {
  --font-heading: Georgia, "Times New Roman", serif;
  --night: #1a1530;
  --paper: #f8f2e2;
  --ink: #2a2440;
  --faint-ink: #655e78;
  --red-pen: #c62832;
  --lamp: #f0b94d;
  background: var(--night);
}

.dream {
  min-height: 100dvh;
  padding: 0 1.25rem 1rem;
  background:
    radial-gradient(60rem 38rem at 55% 35%, #4a3a6b, transparent),
    radial-gradient(40rem 30rem at 0 100%, #3a1f45, transparent),
    var(--night);
}

canvas { display: block; width: 720px }
