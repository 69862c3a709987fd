<svg xmlns="http://www.w3.org/2000/svg" viewBox="0 0 32 32" fill="none" stroke="#1a1200" stroke-width="1.6">
  <circle cx="16" cy="16" r="15" fill="#f07a2b"/>
  <path d="M1 16h30M16 1v30M5.5 5.5c6 6 6 15 0 21M26.5 5.5c-6 6-6 15 0 21"/>
</svg>
