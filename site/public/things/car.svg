<svg xmlns="http://www.w3.org/2000/svg" viewBox="0 0 100 100" stroke="#3b3247" stroke-width="2" stroke-linecap="round" stroke-linejoin="round">
  <path d="M3 86V70Q3 64 14 63L25 44H62L75 63Q97 64 97 74V86Z" fill="#e5483f"/>
  <path d="M23 63L29 50H42V63ZM48 63V50H59L68 63Z" fill="#d6eefc"/>
  <rect x="89" y="69" width="8" height="6" rx="2" fill="#ffe27a"/>
  <circle cx="25" cy="87" r="11" fill="#3b3247"/>
  <circle cx="75" cy="87" r="11" fill="#3b3247"/>
  <circle cx="25" cy="87" r="5" fill="#ddd"/>
  <circle cx="75" cy="87" r="5" fill="#ddd"/>
</svg>
