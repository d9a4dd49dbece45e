<svg xmlns="http://www.w3.org/2000/svg" viewBox="0 0 32 32">
  <rect width="32" height="32" rx="7" fill="#ffb869"/>
  <path d="M16 29V13M16 22L9 13M16 20L23 13" stroke="#553a28" stroke-width="2" stroke-linecap="round"/>
  <path d="M3 14Q4 5 16 5T29 14Z" fill="#27703f"/>
</svg>
