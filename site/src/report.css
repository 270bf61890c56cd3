.is-known { --tone: var(--known) }
.is-halfway { --tone: var(--halfway) }
.is-missed { --tone: var(--missed) }
.is-untried { --tone: color-mix(in srgb, var(--muted-foreground) 40%, var(--background)) }

.strip { display: flex; height: 4.5rem; border-radius: var(--radius); overflow: hidden; print-color-adjust: exact }
.strip > span {
  display: grid;
  place-items: center;
  padding-bottom: 0.9rem;
  container-type: inline-size;
  background: color-mix(in srgb, var(--tone) 30%, var(--background));
  box-shadow: inset -1px 0 var(--background), inset 0 -0.9rem var(--tone);
  font-size: 1.1rem;
}

@container (max-width: 1.7rem) {
  .strip :global(.picture) { display: none }
}

.legend { display: flex; flex-wrap: wrap; gap: 0.25rem 1.5rem; padding: 0; list-style: none }
.legend li { margin: 0; color: var(--muted-foreground) }
.standing { color: var(--foreground) }
.swatch { display: inline-block; width: 0.7rem; height: 0.7rem; margin-inline-end: 0.45rem; border-radius: 0.2rem; background: var(--tone); print-color-adjust: exact }
