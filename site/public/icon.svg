<svg xmlns="http://www.w3.org/2000/svg" viewBox="0 0 32 32">
  <rect width="32" height="32" rx="7" fill="#34478f"/>
  <path d="M5 13h14a4 4 0 1 0-4-4M5 19h17a4 4 0 1 1-4 4" fill="none" stroke="#fff" stroke-width="3" stroke-linecap="round"/>
</svg>
