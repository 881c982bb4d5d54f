@import "stet/look";

@palette { color: #c2371f; gray: warm }

:root {
  --radius: 10px;
  --font-heading: "Iowan Old Style", "Palatino Linotype", Charter, Georgia, serif;
  --paper: #faf5ec;
  --sheet: #ffffff;
  --basil: #1c4b35;
  --good: #1d6b42;
  --bad: #a82a14;
  --crust: #fbe9cf;
  --bad-wash: #fff1ea;
}

@media screen and (prefers-color-scheme: dark) {
  :root {
    --paper: #171412;
    --sheet: #211d1a;
    --basil: #173a2a;
    --good: #7fd6a2;
    --bad: #ff9d8a;
    --crust: #33281b;
    --bad-wash: #33201b;
  }
}

html, body { background: var(--paper); }
:where(h1, h2, h3, p) { margin: 0; }

.app { max-width: 90rem; margin-inline: auto; padding: 0 clamp(0.75rem, 2vw, 1.75rem) 2rem; }

.unreadable { display: flex; flex-flow: row wrap; align-items: center; justify-content: space-between; gap: 0.5rem 1rem; margin-bottom: 1rem; }

.workbench { display: grid; grid-template-columns: minmax(0, 1fr) 25rem; gap: 1.5rem; align-items: start; }
.builder { display: grid; grid-template-columns: minmax(0, 1fr); gap: 1rem; }

@media (min-width: 66.01rem) {
  .to-trial { display: none; }
}

@media (max-width: 66rem) {
  .workbench { grid-template-columns: minmax(0, 1fr); }
}

.sheet { padding: 0.9rem 1.25rem; background: var(--sheet); border: 1px solid var(--border); border-radius: 16px; }

/* A name reads as plain text until it's pointed at. */
.name-field { width: 100%; min-width: 0; padding-inline: 0.6rem; border-color: transparent; background: none; box-shadow: none; text-overflow: ellipsis; }
.name-field:hover, .name-field:focus { border-color: var(--input); }

.price-field, .count-field { color: var(--foreground); font-variant-numeric: tabular-nums; }
.price-field { width: 5.5rem; padding-inline: 0.6rem; text-align: end; }
.count-field { flex: none; width: 3rem; padding-inline: 0.25rem; text-align: center; }

.toasts { --toasts-inset: auto auto 1rem 1rem; }
[role=switch]:checked { background-color: #2f7d52; }
