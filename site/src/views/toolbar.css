.top { display: flex; flex-wrap: wrap; align-items: center; gap: 0.25rem 1.5rem; padding-block: 0.9rem; }
h1 { display: flex; align-items: center; gap: 0.5rem; font-size: 1.2rem; white-space: nowrap; }
h1 :global(svg) { color: var(--primary-text); }
.tools { display: flex; align-items: center; gap: 0.25rem; margin-inline-start: auto; }

.dish-tabs { flex: 1 1 20rem; gap: 0.25rem; min-width: 0; padding: 3px; border: 0; box-shadow: none; overflow-x: auto; }
.dish-tabs :global([role=tab]) { flex: none; min-height: 0; padding: 0.35rem 0.9rem; border: 0; border-radius: 999px; box-shadow: none; }
.dish-tabs :global([aria-selected=true]) { background: var(--foreground); color: var(--paper); }

@media (max-width: 66rem) {
  .dish-tabs { order: 1; flex-basis: 100%; }
}

@media (max-width: 42rem) {
  .top { column-gap: 0; }
  h1 { font-size: 0.95rem; }
  .tools { gap: 0; }
}
