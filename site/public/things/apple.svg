<svg xmlns="http://www.w3.org/2000/svg" viewBox="0 0 100 100" stroke="#3b3247" stroke-width="2" stroke-linecap="round" stroke-linejoin="round">
  <path d="M50 30Q49 16 43 8" fill="none" stroke-width="4"/>
  <path d="M51 22Q56 4 76 8Q72 26 51 22Z" fill="#54b265"/>
  <path d="M50 30Q86 16 90 54Q88 96 62 97Q50 93 38 97Q12 96 10 54Q14 16 50 30Z" fill="#e5483f"/>
</svg>
