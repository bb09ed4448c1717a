<svg xmlns="http://www.w3.org/2000/svg" viewBox="0 0 32 32">
  <rect width="32" height="32" rx="7" fill="#1b2f4b"/>
  <path d="M2 22a11 11 0 0 1 11-11h6a11 11 0 0 1 11 11h-9a5 5 0 0 0-10 0z" fill="#f7cf56"/>
</svg>
