.sheet { --background: var(--sheet); }
header { display: flex; flex-wrap: wrap; align-items: center; justify-content: space-between; gap: 0.5rem 1rem; margin-bottom: 0.75rem; }
.price { display: inline-flex; align-items: center; gap: 0.6rem; }
.track { width: 6rem; height: 0.5rem; border-radius: 1rem; background: var(--paper); }
.bar { display: block; height: 100%; border-radius: inherit; background: var(--good); }
.amount { min-width: 4.2rem; font-weight: 600; }
