<svg xmlns="http://www.w3.org/2000/svg" viewBox="0 0 40 40">
  <path d="M20 1.5C29 1.5 35 13 35 23.5 35 33 28.5 38.5 20 38.5S5 33 5 23.5C5 13 11 1.5 20 1.5Z" fill="#f6e7c5" stroke="#8a6a3b" stroke-width="1.5"/>
  <path d="M9 30 31 16V25L10 31.5Z" fill="#17897b" opacity=".25"/>
  <path d="M9 30.5C17 28 23 24 31 20.5" fill="none" stroke="#17897b" stroke-width="2" stroke-linecap="round"/>
  <rect x="18" y="19" width="7" height="10" rx="1" fill="none" stroke="#33291c" stroke-width="1.5"/>
</svg>
