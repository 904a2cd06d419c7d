<svg xmlns="http://www.w3.org/2000/svg" viewBox="0 0 100 100" stroke="#3b3247" stroke-width="2" stroke-linecap="round" stroke-linejoin="round">
  <path d="M26 50L4 30V70Z" fill="#f2704b"/>
  <path d="M42 30Q52 12 68 28Z" fill="#f2704b"/>
  <path d="M20 50Q38 24 62 26Q86 28 96 50Q86 72 62 74Q38 76 20 50Z" fill="#ff9466"/>
  <path d="M66 34Q58 50 66 66" fill="none"/>
  <circle cx="79" cy="45" r="2.8" fill="#3b3247" stroke="none"/>
</svg>
