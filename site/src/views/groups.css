.groups { display: grid; grid-template-columns: minmax(0, 1fr); gap: 1rem; }
.dish, header { display: flex; align-items: center; justify-content: space-between; gap: 0.5rem 1rem; }
.dish { flex-wrap: wrap; }
.dish :global(.name-field), header :global(.name-field) { flex: 1 1 12rem; margin-inline-start: -0.6rem; font: 700 1.25rem var(--font-heading); }

.settings { display: flex; flex-wrap: wrap; gap: 0.5rem 1.75rem; margin-block: 0.4rem 0.9rem; }
.setting { display: flex; align-items: center; gap: 0.45rem; max-width: 100%; white-space: nowrap; color: var(--muted-foreground); }
.setting select { width: auto; min-width: 0; max-width: 13rem; color: var(--foreground); }

.new-group { display: flex; flex-direction: row; gap: 0.5rem; max-width: none; padding: 1rem 1.25rem; border: 2px dashed var(--border); border-radius: 16px; }
.new-group :global(input) { flex: 1; min-width: 0; }
