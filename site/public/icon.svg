<svg xmlns="http://www.w3.org/2000/svg" viewBox="0 0 32 32">
  <rect width="32" height="32" rx="7" fill="#0e4b78"/>
  <path d="M0 12V7a7 7 0 0 1 7-7h18a7 7 0 0 1 7 7v5z" fill="#8672b3"/>
  <path d="M10 12l4-8 3 4 2-2 3 6z" fill="#fff"/>
  <path d="M5 12h22l2 5-6 6-7 6-6-5-7-7z" fill="#5cc8ea"/>
</svg>
