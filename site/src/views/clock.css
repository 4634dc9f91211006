.clock {
  display: grid;
  grid-template: "buttons timeline timer" auto / var(--left-page) 1fr 7.5rem;
  align-items: center;
  padding-top: 0.8rem;
}

p { margin: 0 }
.buttons { grid-area: buttons; display: flex; gap: 0.4rem; padding-inline-end: 1rem }
button { height: 2.75rem; font-size: 0.95rem; touch-action: manipulation }
button.icon { flex: none; width: 2.75rem }
button:not(.primary) { background: #ffffff14 }
button:not(.primary, :disabled):hover { background: #ffffff29 }
button.primary { flex: 1 }

[role=timer] { grid-area: timer; color: var(--paper); font: 1.15rem var(--font-heading); text-align: end }
[role=timer].urgent { color: #ff9b9b; font-weight: bold }

.timeline { --thumb: 18px; grid-area: timeline; position: relative; height: 3.5rem }

/* The thumb's center stops half its width short of each end, so the marks do too. */
.marks {
  position: absolute;
  inset: 0 calc(var(--thumb) / 2);
  background: linear-gradient(to right, #ffffff55 1px, transparent 0) 0 50% / calc(100% / var(--deadline)) 10px repeat-x;
  container-type: inline-size;
}

.marks::after { content: ""; position: absolute; inset: 0.8rem -2px 0.8rem auto; width: 3px; background: #ff7b7b }
.marks span { position: absolute; left: calc(100% * var(--tick) / var(--deadline)); translate: -50% }

.lump {
  width: min(1.15rem, 100cqw / var(--deadline) - 1px);
  border-radius: 3px;
  background: white;
  color: var(--ink);
  font: bold min(0.8rem, 100cqw / var(--deadline)) / 1.1rem var(--font-heading);
  text-align: center;
}

.lump.rewound { opacity: 0.4 }
.par { bottom: 0; color: var(--lamp); font: bold 0.8rem/1.1rem var(--font-heading) }

input {
  position: absolute;
  inset: 0;
  width: 100%;
  height: 100%;
  margin: 0;
  background: linear-gradient(#ffffff55, #ffffff55) center / calc(100% - var(--thumb)) 2px no-repeat;
  appearance: none;
  cursor: pointer;
}

input::-webkit-slider-thumb { width: var(--thumb); height: var(--thumb); border-radius: 50%; background: var(--lamp); appearance: none }
input::-moz-range-thumb { width: var(--thumb); height: var(--thumb); border: 0; border-radius: 50%; background: var(--lamp) }

@media (max-width: 54rem) {
  .clock { grid-template: "buttons buttons" auto "timeline timer" auto / 1fr 5.8rem; padding-top: 0.5rem }
  .buttons { padding: 0 0 0.4rem }
  [role=timer] { font-size: 1rem }
}

@media (max-width: 22rem) {
  button:not(.icon) { padding-inline: 0.4rem }
}
