<svg xmlns="http://www.w3.org/2000/svg" viewBox="0 0 100 100" stroke="#3b3247" stroke-width="2" stroke-linecap="round" stroke-linejoin="round">
  <path d="M4 41H60V24L96 50L60 76V59H4Z" fill="#7b5fe0"/>
</svg>
