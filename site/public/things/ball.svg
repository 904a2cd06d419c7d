<svg xmlns="http://www.w3.org/2000/svg" viewBox="0 0 100 100" stroke="#3b3247" stroke-width="2" stroke-linecap="round" stroke-linejoin="round">
  <circle cx="50" cy="54" r="44" fill="#fff"/>
  <path d="M50 10A44 44 0 0 0 50 98Q14 54 50 10Z" fill="#e5483f"/>
  <path d="M50 10A44 44 0 0 1 50 98Q86 54 50 10Z" fill="#3b97e3"/>
</svg>
