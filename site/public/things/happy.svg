<svg xmlns="http://www.w3.org/2000/svg" viewBox="0 0 100 100" stroke="#3b3247" stroke-width="2" stroke-linecap="round" stroke-linejoin="round">
  <circle cx="50" cy="52" r="44" fill="#ffd23f"/>
  <circle cx="35" cy="43" r="4" fill="#3b3247" stroke="none"/>
  <circle cx="65" cy="43" r="4" fill="#3b3247" stroke="none"/>
  <path d="M28 60H72Q68 82 50 82Q32 82 28 60Z" fill="#fff"/>
</svg>
