<svg xmlns="http://www.w3.org/2000/svg" viewBox="0 0 32 32">
  <rect width="32" height="32" rx="7" fill="#1f3d2e"/>
  <path d="M2 25 16 7l14 18" fill="none" stroke="#fffaf0" stroke-width="1.2"/>
  <path d="M7 25 16 7l9 18z" fill="#f07f3c"/>
  <path d="m12.5 25 3.5-9 3.5 9z" fill="#ffe9a3"/>
</svg>
