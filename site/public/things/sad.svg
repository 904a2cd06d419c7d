<svg xmlns="http://www.w3.org/2000/svg" viewBox="0 0 100 100" stroke="#3b3247" stroke-width="2" stroke-linecap="round" stroke-linejoin="round">
  <circle cx="50" cy="52" r="44" fill="#ffd23f"/>
  <circle cx="35" cy="47" r="4" fill="#3b3247" stroke="none"/>
  <circle cx="65" cy="47" r="4" fill="#3b3247" stroke="none"/>
  <path d="M24 40L40 33M76 40L60 33M34 77Q50 62 66 77" fill="none" stroke-width="3"/>
  <path d="M27 54Q18 68 27 68Q36 68 27 54Z" fill="#7cc4ff"/>
</svg>
