@import "stet/look";

@palette { color: #c2371f; gray: warm }

:root {
  --radius: 10px;
  --font-heading: "Iowan Old Style", "Palatino Linotype", Charter, Georgia, serif;
  --paper: #faf5ec;
  --sheet: #ffffff;
  --basil: #1c4b35;
  --good: #1d6b42;
  --bad: #a82a14;
  --crust: #fbe9cf;
  --bad-wash: #fff1ea;
}

@media screen and (prefers-color-scheme: dark) {
  :root {
    --paper: #171412;
    --sheet: #211d1a;
    --basil: #173a2a;
    --good: #7fd6a2;
    --bad: #ff9d8a;
    --crust: #33281b;
    --bad-wash: #33201b;
  }
}

html, body { background: var(--paper); }
:where(h1, h2, h3, p) { margin: 0; }

.app { max-width: 90rem; margin-inline: auto; padding: 0 clamp(0.75rem, 2vw, 1.75rem) 2rem; }

.top { display: flex; flex-wrap: wrap; align-items: center; gap: 0.5rem 1.5rem; padding-block: 0.9rem; }
.top h1 { display: flex; align-items: center; gap: 0.5rem; font-size: 1.2rem; white-space: nowrap; }
.top h1 svg { color: var(--primary-text); }

.workbench { display: grid; grid-template-columns: minmax(0, 1fr) 25rem; gap: 1.5rem; align-items: start; }
.builder { display: grid; grid-template-columns: minmax(0, 1fr); gap: 1rem; }

@media (max-width: 66rem) {
  .workbench { grid-template-columns: minmax(0, 1fr); }
}
