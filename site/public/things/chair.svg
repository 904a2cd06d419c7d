<svg xmlns="http://www.w3.org/2000/svg" viewBox="0 0 100 100" stroke="#3b3247" stroke-width="2" stroke-linecap="round" stroke-linejoin="round">
  <rect x="66" y="66" width="7" height="32" rx="2" fill="#c9483f"/>
  <rect x="27" y="8" width="8" height="90" rx="2" fill="#c9483f"/>
  <rect x="27" y="58" width="48" height="9" rx="2" fill="#e3655b"/>
</svg>
