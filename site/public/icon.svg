<svg xmlns="http://www.w3.org/2000/svg" viewBox="0 0 32 32">
  <rect width="32" height="32" rx="7" fill="#7b1e34"/>
  <path d="M11 6h10l1 7a6 6 0 0 1-12 0zM16 19v7M11.500 26h9" fill="none" stroke="#faf5ec" stroke-width="2" stroke-linecap="round" stroke-linejoin="round"/>
</svg>
