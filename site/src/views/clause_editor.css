.editor { width: min(35rem, 94vw); }
h2 { margin-bottom: 1rem; font: 700 1.35rem var(--font-heading); }
.picker { display: grid; gap: 0.35rem; }
.picker > span:first-child { font-weight: 500; }
.segmented { display: flex; width: 100%; }
.segmented button { flex: 1; height: auto; white-space: normal; }
.limits { display: grid; grid-template-columns: minmax(0, 1fr) 5rem 5rem; gap: 0.75rem; }
.limits label { margin: 0; }

.preview { display: grid; align-content: center; gap: 0.3rem; min-height: 6.5rem; padding: 0.75rem 1rem; background: var(--paper); border-radius: var(--radius); overflow-wrap: anywhere; }
.sentence { font: 700 1.1rem var(--font-heading); }
.effect { display: flex; align-items: center; gap: 0.4rem; color: var(--good); }
.effect :global(svg) { flex: none; }
.effect.harmful { color: var(--bad); font-weight: 600; }
