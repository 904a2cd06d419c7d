<svg xmlns="http://www.w3.org/2000/svg" viewBox="0 0 100 100" stroke="#3b3247" stroke-width="2" stroke-linecap="round" stroke-linejoin="round">
  <rect x="44" y="58" width="12" height="40" rx="2" fill="#9a6538"/>
  <path d="M28 66Q8 64 12 44Q10 28 26 24Q30 3 50 3Q70 3 74 24Q90 28 88 44Q92 64 72 66Z" fill="#54b265"/>
</svg>
