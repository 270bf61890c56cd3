.measured { display: grid; grid-template-columns: minmax(4rem, 1fr) 3.25rem; align-items: center; gap: 0.5rem; width: 100% }

.gaps { display: grid; grid-template-columns: repeat(auto-fill, minmax(min(20rem, 100%), 1fr)); gap: 0.75rem; padding: 0; list-style: none }
.gaps li { display: grid; gap: 0.25rem; align-content: start; margin: 0; padding: 0.9rem 1rem }
.gaps li > * { margin: 0 }
.gaps h3 { display: flex; justify-content: space-between; align-items: center; gap: 1rem; font-size: 1.05rem }
