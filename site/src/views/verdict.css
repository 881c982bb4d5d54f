.verdict {
  display: grid;
  grid-template-columns: minmax(15rem, 2fr) 3fr;
  border: 1px solid var(--border);
  border-radius: 16px;
  overflow: hidden;
  overflow-wrap: anywhere;
}

.start, .findings { display: flex; flex-direction: column; align-items: start; gap: 0.4rem; padding: 1.25rem 1.5rem; }

.start { background: var(--basil); color: #fff8ec; }
.start h2 { font: 600 0.75rem var(--font-sans); letter-spacing: 0.1em; text-transform: uppercase; color: #bfe3c9; }
.figure { font: 700 3rem/1.1 var(--font-heading); }
.start button { margin-block: 0.2rem 0.5rem; background: #fff8ec; color: #1c4b35; }
.cheapest { font-weight: 600; }
.misleading s { white-space: nowrap; }
.misleading { margin-top: auto; color: #d3e6d6; font-size: 0.875rem; }

.findings { background: var(--sheet); justify-content: center; }
.findings h2 { display: flex; align-items: center; gap: 0.5rem; font-size: 1.15rem; color: var(--good); }
.findings.bad { background: var(--bad-wash); }
.findings.bad h2 { color: var(--bad); }

.shortfalls { grid-column: 1 / -1; background: var(--crust); }
.shortfalls h2 { color: var(--foreground); }

.dead, .shortfall { align-self: stretch; }
.dead + .dead, .shortfall + .shortfall { margin-top: 0.5rem; }
.dead h3, .shortfall h3 { display: inline; margin-inline-end: 0.5rem; font: 700 1rem var(--font-sans); }
.dead > p, .shortfall > p { display: inline-block; font-size: 0.875rem; }

.causes { align-self: stretch; margin: 0.3rem 0 0; padding: 0; list-style: none; font-size: 0.875rem; }
.causes button { flex: none; font-size: inherit; }
.causes li {
  display: flex;
  justify-content: space-between;
  align-items: baseline;
  gap: 1rem;
  margin: 0;
  padding-block: 0.3rem;
  border-top: 1px solid color-mix(in srgb, var(--bad) 16%, transparent);
}

@media (max-width: 42rem) {
  .verdict { grid-template-columns: minmax(0, 1fr); }
  .start, .findings { padding: 1rem; }
}
