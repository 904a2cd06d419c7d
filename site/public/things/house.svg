<svg xmlns="http://www.w3.org/2000/svg" viewBox="0 0 100 100" stroke="#3b3247" stroke-width="2" stroke-linecap="round" stroke-linejoin="round">
  <rect x="68" y="16" width="10" height="22" rx="2" fill="#b7564c"/>
  <rect x="16" y="46" width="68" height="52" rx="2" fill="#fbe7c0"/>
  <path d="M5 48L50 8L95 48Z" fill="#d9594c"/>
  <rect x="26" y="64" width="18" height="34" rx="2" fill="#4169b2"/>
  <rect x="55" y="62" width="19" height="18" rx="2" fill="#bfe4fb"/>
</svg>
