.plate { flex: none; width: 7.5rem; height: 7.5rem; overflow: visible; }

@media (prefers-reduced-motion: no-preference) {
  .food { transition: scale 250ms ease-out; }
  .slice, .topping, .rim { animation: arrive 250ms ease-out; }
}

@keyframes arrive {
  from { opacity: 0; scale: 1.12; }
}
