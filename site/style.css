@import "stet/look";

/* The build works out the page's colors from this one, a leaf green. */
@palette { color: #2f7d32; gray: warm }

:root {
  --known: #2f7d32;
  --halfway: #e9a825;
  --missed: #e0664a;
  --unknown: #e2ded3;
  --paper: #f6f1e4;
  --mistake: #fdece7;
  --mistake-text: #8a2410;
}

@media screen and (prefers-color-scheme: dark) {
  :root {
    --known: #6fbf62;
    --halfway: #d9a441;
    --missed: #c9573d;
    --unknown: #3d3b35;
    --paper: #2a2822;
    --mistake: #3d1d16;
    --mistake-text: #ffc9ba;
  }
}

.account-link { display: flex; align-items: center; gap: 0.5rem; color: inherit; text-decoration: none }
.doorway { min-height: 100dvh; align-content: center }

.sign-in { width: 100%; max-width: 24rem; margin-inline: auto }
.stall { padding: 1rem; border-radius: var(--radius); background: var(--paper); font-size: 2rem; letter-spacing: 0.2em; text-align: center; white-space: nowrap }
.signed-out { visibility: hidden }
.sign-in-again { width: 26rem; border: 0; background: none; box-shadow: none }
.sign-in-again[open] { display: grid; gap: 1rem }
.sign-in-again > .row { order: -1 }
.sign-in-again::backdrop { background: var(--background) }
fieldset[name=code] { display: contents }

.item-label { display: inline-flex; align-items: center; gap: 0.5em; font-weight: 500 }
.picture::before { content: attr(data-picture); font-size: 1.2em; line-height: 1 }
.code { font-family: ui-monospace, "DejaVu Sans Mono", monospace }
.field-pair { display: grid; grid-template-columns: 1fr 1fr; gap: 1rem }
.season-note, .kept-meaning { font-size: 0.9em }
td.code::before { font-family: var(--font-sans) }
.row-buttons { display: inline-flex; gap: 0.25rem; vertical-align: middle }
.row-buttons > button { margin-inline: 0 }

/* Save counts stays at the foot of the window, which is where a toast would go. */
.toasts.at-top { --toasts-inset: 4rem 1rem auto auto }
