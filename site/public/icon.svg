<svg xmlns="http://www.w3.org/2000/svg" viewBox="0 0 32 32">
  <rect width="32" height="32" rx="6" fill="#c8202f"/>
  <path d="M4 25 13 7l6 11 3-5 6 12z" fill="#fff"/>
</svg>
