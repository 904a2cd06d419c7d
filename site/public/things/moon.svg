<svg xmlns="http://www.w3.org/2000/svg" viewBox="0 0 100 100" stroke="#3b3247" stroke-width="2" stroke-linecap="round" stroke-linejoin="round">
  <path d="M58 8A43 43 0 1 0 91 66A36 36 0 0 1 58 8Z" fill="#ffe9a0"/>
</svg>
