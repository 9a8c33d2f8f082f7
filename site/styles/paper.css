/* The written-out résumé. While it's showing, it's all that is printed. */
.paper { padding: 1rem 1.1rem; border: 1px solid var(--rule); font-family: var(--font-heading); font-size: .92rem; overflow-wrap: anywhere }

.paper h2 {
  margin: 1.1rem 0 .5rem;
  padding-bottom: .15rem;
  border-bottom: 1px solid var(--rule);
  color: var(--primary-text);
  font-size: .75rem;
  letter-spacing: .08em;
  text-transform: uppercase;
}

.paper h2:first-child { margin-top: 0 }
.paper ul { display: grid; gap: .55rem; margin: 0; padding: 0; list-style: none }
.paper li { margin: 0; line-height: 1.35; break-inside: avoid }
.paper li ul { gap: .25rem; margin-top: .25rem; padding-inline-start: .9rem }
.paper li li b { font-weight: 400 }
.paper header { display: flex; justify-content: space-between; align-items: baseline; gap: .8rem }
.paper header span { flex: none; max-width: 50%; font-size: .82rem; text-align: end }
.paper small { color: var(--muted-foreground); font-size: .82rem; white-space: normal }
.paper p { color: var(--muted-foreground); font-size: .85rem; font-style: italic }
.paper .hours { font-style: normal }
.paper .totals { grid-template-columns: 1fr 1fr; gap: .15rem 1rem }

@media print {
  html, body { background: none }
  .app:has(.paper) :not(.paper, .paper *, :has(.paper)) { display: none }
  .app :has(.paper) { display: block; max-height: none; padding: 0; border: 0; background: none; overflow: visible }
  .paper { border: 0; font-size: 1.05rem }
}
