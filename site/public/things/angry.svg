<svg xmlns="http://www.w3.org/2000/svg" viewBox="0 0 100 100" stroke="#3b3247" stroke-width="2" stroke-linecap="round" stroke-linejoin="round">
  <circle cx="50" cy="52" r="44" fill="#ffd23f"/>
  <circle cx="36" cy="49" r="4" fill="#3b3247" stroke="none"/>
  <circle cx="64" cy="49" r="4" fill="#3b3247" stroke="none"/>
  <path d="M24 33L44 43M76 33L56 43" fill="none" stroke-width="4"/>
  <rect x="33" y="66" width="34" height="12" rx="5" fill="#fff"/>
  <path d="M44 66V78M56 66V78" fill="none"/>
</svg>
