<svg xmlns="http://www.w3.org/2000/svg" viewBox="0 0 32 32">
  <rect width="32" height="32" rx="7" fill="#d1116f"/>
  <path d="M8 12.5h16M8 19.5h16M20 7l-8 18" stroke="#fff" stroke-width="3" stroke-linecap="round"/>
</svg>
