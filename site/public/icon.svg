<svg xmlns="http://www.w3.org/2000/svg" viewBox="0 0 32 32">
  <rect width="32" height="32" rx="4" fill="#ec9468"/>
  <circle cx="14" cy="16" r="9" fill="#f6d57a"/>
  <path d="M0 19H32V28a4 4 0 0 1-4 4H4a4 4 0 0 1-4-4Z" fill="#2a566d"/>
</svg>
