ol { display: grid; gap: 0.45rem; margin: 0.7rem 0; padding-inline-start: 1.4rem }
li, p { margin: 0 }
h3 { margin: 0.9rem 0 0.2rem; font-size: 1.1rem }
.keys p { margin-bottom: 0.5rem }

@media (hover: none) {
  .keys { display: none }
}
