.ticket { width: min(23rem, 92vw); font-family: ui-monospace, Menlo, Consolas, monospace; font-size: 0.875rem; }
h2, .muted { text-align: center; margin: 0; overflow-wrap: anywhere; }
.muted { font-size: 0.75rem; }
button { width: 100%; margin-top: 1rem; font-family: var(--font-sans); }
.part, .total { margin: 0.75rem 0 0; padding-top: 0.75rem; border-top: 1px dashed var(--muted-foreground); }
.line { display: flex; justify-content: space-between; gap: 1rem; }
.line > :first-child { overflow-wrap: anywhere; }
.charge, .total { font-weight: 700; }
.total { font-size: 1.15rem; }
.item, .remark { margin: 0; padding-inline-start: 1rem; color: var(--muted-foreground); }
.remark { font-style: italic; }
