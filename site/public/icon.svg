<svg xmlns="http://www.w3.org/2000/svg" viewBox="0 0 64 64">
  <rect width="64" height="64" rx="14" fill="#8fbdec"/>
  <path fill="#16204d" d="M57 32l-11-4Q45 12 22 5q10 11 8 23L6 25l14 7l-14 7l24-3q2 12-8 23q23-7 24-23z"/>
</svg>
