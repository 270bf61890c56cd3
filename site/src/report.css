.is-known { background: var(--known) }
.is-halfway { background: var(--halfway) }
.is-missed { background: var(--missed) }
.is-untried { background: var(--unknown) }

.strip { display: flex; height: 4rem; border-radius: var(--radius); overflow: hidden; print-color-adjust: exact }
.strip > span {
  display: grid;
  place-items: center;
  container-type: inline-size;
  box-shadow: inset -1px 0 var(--background);
  font-size: 1.2rem;
}

@container (max-width: 1.7rem) {
  .strip :global(.picture) { display: none }
}

.legend { display: flex; flex-wrap: wrap; gap: 0.25rem 1.5rem; padding: 0; list-style: none }
.legend li { margin: 0; color: var(--muted-foreground) }
.standing { color: var(--foreground) }
.swatch { display: inline-block; width: 0.7rem; height: 0.7rem; margin-inline-end: 0.45rem; border-radius: 0.2rem; print-color-adjust: exact }
