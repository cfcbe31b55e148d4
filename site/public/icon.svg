<svg xmlns="http://www.w3.org/2000/svg" viewBox="0 0 32 32">
  <rect width="32" height="32" rx="7" fill="#24336f"/>
  <path d="M3 22a6 6 0 0 1 12 0z" fill="#ff5fa2"/>
  <path d="M11 22a9 9 0 0 1 18 0z" fill="#ffd37a"/>
</svg>
