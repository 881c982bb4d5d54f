<svg xmlns="http://www.w3.org/2000/svg" viewBox="-16 -16 32 32">
  <circle r="16" fill="#dfa04f"/>
  <circle r="12.5" fill="#f8d878"/>
  <path d="M0 -12.5 A12.5 12.5 0 0 1 0 12.5 Z" fill="#c8402a"/>
</svg>
