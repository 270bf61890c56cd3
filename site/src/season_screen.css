form { max-width: none }
.season-name, .search { max-width: 20rem }
.count { width: 7rem; text-align: end; scroll-margin-block: 13rem }
.place { display: inline-block; min-width: 2rem }

footer {
  position: sticky;
  bottom: 0;
  z-index: 2;
  align-items: center;
  padding: 0.75rem 1rem;
  border: 1px solid var(--border);
  border-radius: var(--radius);
  background: var(--card);
  box-shadow: 0 -2px 12px rgb(0 0 0 / 8%);
}
footer p { flex: 1 1 16rem; max-width: none; margin: 0 }

/* On a phone, the nav is along the bottom. */
@media (max-width: 40rem) {
  footer { bottom: 3.75rem }
}
