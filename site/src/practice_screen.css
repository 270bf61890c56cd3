.practice { display: grid; grid-template-columns: minmax(0, 1fr); gap: 1rem }
.practice:empty { display: none }
section { display: grid; gap: 0.4rem; align-content: start; margin: 0; padding: 0; border: 0 }
section > *, section > :global(.bar), section > :global(.season-note), section > :global(.kept-meaning) { margin: 0 }
h2 { font-size: 1rem }

.shares { display: grid; grid-template-columns: 1fr 1fr; gap: 1rem; font-size: 0.9rem; line-height: 1.25 }
.shares p { margin: 0 }
.counts { display: flex; justify-content: space-between; gap: 1rem }
.coverage strong { display: inline-block; width: 100%; font-size: 1.5rem; line-height: 1; color: var(--primary-text) }
.coverage small { color: var(--muted-foreground) }
.coverage .due { color: var(--foreground); font-weight: 600 }

/* This keeps its room, or a check that falls due would move a phone's keypad under the finger. */
.check-note { min-height: 1lh; font-size: 0.8rem }
.caught-up { margin: 0 }
@media (max-width: 22rem) {
  .check-note { min-height: 2lh }
}

.to-learn li { align-items: center; padding-block: 0.45rem; min-height: 0 }

/* The mask tears the bottom edge, as a till does its paper. */
.receipt {
  padding: 0.9rem 1.1rem 1.4rem;
  background: var(--paper);
  font-size: 0.8rem;
  mask: conic-gradient(from -45deg at bottom, transparent, black 1deg 89deg, transparent 90deg) 50% / 14px 100%;
}
.receipt h2 { padding-bottom: 0.4rem; border-bottom: 1px dashed var(--muted-foreground); font: inherit; text-align: center; text-transform: uppercase; letter-spacing: 0.1em }
.receipt p { text-align: center }
.receipt ol { display: grid; gap: 0.15rem; margin: 0; padding: 0; list-style: none }
.receipt li { display: flex; justify-content: space-between; gap: 1rem; margin: 0 }
.receipt b { text-align: end }

@media (min-width: 50rem) {
  .practice {
    grid-template-columns: minmax(0, 28rem) minmax(0, 26rem);
    grid-template-rows: auto auto auto 1fr;
    justify-content: center;
    gap: 1.75rem 3rem;
  }
  .practice > :global(.till) { grid-area: 1 / 1 / 5; align-self: start }
  .coverage strong { font-size: 2.5rem }
  .receipt { align-self: start }
}
