.till { display: grid; gap: 0.6rem; padding: 0.75rem 1rem 1rem; align-content: start }
.till > *, h2, p { margin: 0 }

/* A correction is as tall as the keypad that it replaces, so nothing on the screen jumps. */
form, .correction { display: grid; gap: 0.75rem; min-height: 32.5rem }
form { grid-template-rows: 1fr auto auto }
.correction { grid-template-rows: auto 1fr auto }
form > button { justify-self: center }

.till-display {
  position: relative;
  display: grid;
  place-content: center;
  justify-items: center;
  grid-template-columns: 100%;
  gap: 0.75rem;
  padding: 1rem;
  border-radius: var(--radius);
  background: #17301c;
  color: #f4fbef;
  text-align: center;
}
.till-display :global(.picture) { font-size: 3rem; line-height: 1.2 }
.till-display h2 { font-size: 1.9rem; line-height: 1.15; color: inherit; overflow-wrap: anywhere }
.check-mark { position: absolute; inset-block-start: 0.6rem; inset-inline-start: 0.6rem; padding: 0.1rem 0.6rem; border-radius: 1rem; background: #c6f68d; color: #17301c; font-size: 0.9rem; font-weight: 600 }
.till-display .code { font-size: 2rem; letter-spacing: 0.15em; color: #c6f68d; text-align: center }
.till-display p.code { font-size: 3.25rem; line-height: 1.2; letter-spacing: 0.08em; font-weight: 700 }
.till-display input { width: 15rem; max-width: 100%; height: 3.25rem; border-color: #5f8a66; background: #0d1f11; caret-color: currentColor }
.till-display input:focus { outline-color: #c6f68d }

.keypad { display: grid; grid-template-columns: repeat(3, 1fr); gap: 0.5rem }
.keypad button { height: 3.25rem; font-size: 1.4rem; touch-action: manipulation }
.keypad button.word, .correction > button { height: 3.25rem; font-size: 1rem }

.mistake {
  display: grid;
  gap: 0.5rem;
  padding: 1.25rem;
  border-radius: var(--radius);
  background: var(--mistake);
  color: var(--mistake-text);
  text-align: center;
}
.mistake.passed { background: var(--muted); color: inherit }
.mistake h2 { display: flex; justify-content: center; align-items: center; gap: 0.5rem; font-size: 1.5rem; color: inherit }

.till-note { min-height: 1.5rem }
.till-note p { display: flex; justify-content: center; align-items: center; gap: 0.4rem; font-weight: 500; text-align: center }

@media (max-width: 40rem) {
  .till { padding: 0.75rem }
  form, .correction { min-height: 26rem; gap: 0.5rem }
  .till-display { padding: 0.75rem; gap: 0.4rem }
  .till-display :global(.picture) { font-size: 1.75rem }
  .till-display h2 { font-size: 1.5rem }
  .till-display p.code { font-size: 2.5rem }
  .keypad button, .keypad button.word { height: 2.9rem }
}
