<svg xmlns="http://www.w3.org/2000/svg" viewBox="0 0 100 100" stroke="#3b3247" stroke-width="2" stroke-linecap="round" stroke-linejoin="round">
  <rect x="12" y="40" width="76" height="58" rx="2" fill="#d9a866"/>
  <path d="M12 52H88" fill="none"/>
  <rect x="43" y="40" width="14" height="22" rx="0" fill="#f3dcae"/>
</svg>
