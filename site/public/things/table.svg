<svg xmlns="http://www.w3.org/2000/svg" viewBox="0 0 100 100" stroke="#3b3247" stroke-width="2" stroke-linecap="round" stroke-linejoin="round">
  <rect x="10" y="50" width="7" height="48" rx="2" fill="#a9713f"/>
  <rect x="83" y="50" width="7" height="48" rx="2" fill="#a9713f"/>
  <rect x="2" y="42" width="96" height="9" rx="2" fill="#c48a52"/>
</svg>
