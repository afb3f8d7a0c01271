<svg xmlns="http://www.w3.org/2000/svg" viewBox="0 0 32 32">
  <rect width="32" height="32" rx="7" fill="#2c2159"/>
  <circle cx="24" cy="9" r="4" fill="#5fe3d0"/>
  <path d="M0 24C6 22 9 13 14 12c5 3 10 11 18 12v1a7 7 0 0 1-7 7H7a7 7 0 0 1-7-7Z" fill="#f8cf7e"/>
  <path d="M14 12c5 3 10 11 18 12v1a7 7 0 0 1-7 7h-7c4-7-5-11-4-20Z" fill="#f59a4e"/>
</svg>
