<svg xmlns="http://www.w3.org/2000/svg" viewBox="0 0 100 100" stroke="#3b3247" stroke-width="2" stroke-linecap="round" stroke-linejoin="round">
  <rect x="8" y="56" width="24" height="11" rx="5" fill="#fff"/>
  <rect x="6" y="66" width="88" height="20" rx="2" fill="#fff"/>
  <rect x="32" y="60" width="62" height="26" rx="5" fill="#8b7be0"/>
  <rect x="2" y="44" width="7" height="54" rx="2" fill="#a9713f"/>
  <rect x="91" y="62" width="7" height="36" rx="2" fill="#a9713f"/>
</svg>
