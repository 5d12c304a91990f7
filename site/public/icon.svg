<svg xmlns="http://www.w3.org/2000/svg" viewBox="0 0 32 32">
  <rect width="32" height="32" rx="7" fill="#2b2a5c"/>
  <path d="M13 12h13" stroke="#f0b443" stroke-width="5" stroke-linecap="round"/>
  <path d="M7 21h7" stroke="#56c596" stroke-width="5" stroke-linecap="round"/>
  <path d="M20 5v22" stroke="#fff" stroke-width="2" stroke-linecap="round"/>
</svg>
