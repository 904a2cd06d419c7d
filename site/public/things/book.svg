<svg xmlns="http://www.w3.org/2000/svg" viewBox="0 0 100 100" stroke="#3b3247" stroke-width="2" stroke-linecap="round" stroke-linejoin="round">
  <rect x="20" y="14" width="62" height="84" rx="5" fill="#fff"/>
  <path d="M20 92V14Q20 6 28 6H82V86H28Q20 86 20 92Z" fill="#4169b2"/>
  <rect x="38" y="24" width="32" height="16" rx="2" fill="#fbe7c0"/>
  <path d="M29 6V86" fill="none"/>
</svg>
