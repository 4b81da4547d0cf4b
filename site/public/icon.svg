<svg xmlns="http://www.w3.org/2000/svg" viewBox="0 0 32 32">
  <rect width="32" height="32" rx="7" fill="#ffcf24"/>
  <path d="M7 16h17M17 8l8 8-8 8" fill="none" stroke="#101827" stroke-width="4" stroke-linecap="round" stroke-linejoin="round"/>
</svg>
