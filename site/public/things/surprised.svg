<svg xmlns="http://www.w3.org/2000/svg" viewBox="0 0 100 100" stroke="#3b3247" stroke-width="2" stroke-linecap="round" stroke-linejoin="round">
  <circle cx="50" cy="52" r="44" fill="#ffd23f"/>
  <circle cx="35" cy="45" r="8" fill="#fff"/>
  <circle cx="65" cy="45" r="8" fill="#fff"/>
  <circle cx="35" cy="45" r="3.5" fill="#3b3247" stroke="none"/>
  <circle cx="65" cy="45" r="3.5" fill="#3b3247" stroke="none"/>
  <path d="M25 31Q34 23 43 29M75 31Q66 23 57 29" fill="none" stroke-width="3"/>
  <circle cx="50" cy="74" r="10" fill="#3b3247"/>
</svg>
