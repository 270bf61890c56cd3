form { max-width: none }
.season-name { max-width: 20rem }
.count { width: 7rem; text-align: end }
.place { display: inline-block; min-width: 2rem }

footer {
  position: sticky;
  bottom: 0;
  z-index: 2;
  align-items: center;
  padding: 0.75rem 1rem;
  border: 1px solid var(--border);
  border-radius: var(--radius);
  background: var(--card);
  box-shadow: 0 -2px 12px rgb(0 0 0 / 8%);
}
footer p { flex: 1 1 16rem }
