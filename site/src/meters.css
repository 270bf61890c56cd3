.bar { display: block; min-width: 4rem; height: 0.6rem; border-radius: 1rem; background: var(--unknown); overflow: hidden }
.bar > span { display: block; height: 100%; background: var(--known) }

.streak { display: inline-flex; gap: 0.25rem }
.streak > span { width: 0.7rem; height: 0.7rem; border: 1.5px solid var(--muted-foreground); border-radius: 50% }
.streak > .done { border-color: var(--known); background: var(--known) }

@media (prefers-reduced-motion: no-preference) {
  .bar > span { transition: width 0.5s ease-out }
}
