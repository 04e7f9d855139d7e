<svg xmlns="http://www.w3.org/2000/svg" viewBox="0 0 32 32">
  <rect width="32" height="32" rx="7" fill="#e2ebbb"/>
  <path d="M6 21L26 11" stroke="#8a6547" stroke-width="3"/>
  <circle cx="6" cy="21" r="4.5" fill="#f7a416"/>
  <circle cx="16" cy="16" r="5" fill="#2c7a4b"/>
  <circle cx="26" cy="11" r="4.5" fill="#5145cd"/>
</svg>
