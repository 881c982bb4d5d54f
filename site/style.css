@import "stet/look";

@palette { color: #c2371f; gray: warm }

:root {
  --radius: 10px;
  --font-heading: "Iowan Old Style", "Palatino Linotype", Charter, Georgia, serif;
  --paper: light-dark(#faf5ec, #171412);
  --sheet: light-dark(#ffffff, #211d1a);
  --basil: light-dark(#1c4b35, #173a2a);
  --good: light-dark(#1d6b42, #7fd6a2);
  --bad: light-dark(#a82a14, #ff9d8a);
  --bad-wash: light-dark(#fff1ea, #33201b);
}

body { background: var(--paper); }

.app { max-width: 90rem; margin-inline: auto; padding: 0 clamp(0.75rem, 2vw, 1.75rem) 2rem; }

.top { display: flex; flex-wrap: wrap; align-items: center; gap: 0.5rem 1.5rem; padding-block: 0.9rem; }
.top h1 { display: flex; align-items: center; gap: 0.5rem; font-size: 1.2rem; white-space: nowrap; }
.top h1 svg { color: var(--primary-text); }

.workbench { display: grid; grid-template-columns: minmax(0, 1fr) 25rem; gap: 1.5rem; align-items: start; }
.builder { display: grid; grid-template-columns: minmax(0, 1fr); gap: 1rem; }

@media (max-width: 66rem) {
  .workbench { grid-template-columns: minmax(0, 1fr); }
}
