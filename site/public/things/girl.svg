<svg xmlns="http://www.w3.org/2000/svg" viewBox="0 0 100 100" stroke="#3b3247" stroke-width="2" stroke-linecap="round" stroke-linejoin="round">
  <path d="M43 72V94" fill="none" stroke-width="11"/>
  <path d="M43 72V94" fill="none" stroke="#a86a44" stroke-width="7"/>
  <path d="M57 72V94" fill="none" stroke-width="11"/>
  <path d="M57 72V94" fill="none" stroke="#a86a44" stroke-width="7"/>
  <path d="M38 46L28 66" fill="none" stroke-width="9"/>
  <path d="M38 46L28 66" fill="none" stroke="#a86a44" stroke-width="5"/>
  <path d="M62 46L72 66" fill="none" stroke-width="9"/>
  <path d="M62 46L72 66" fill="none" stroke="#a86a44" stroke-width="5"/>
  <circle cx="31" cy="13" r="8" fill="#2f2433"/>
  <circle cx="69" cy="13" r="8" fill="#2f2433"/>
  <path d="M40 41H60L70 76H30Z" fill="#e8568c"/>
  <circle cx="50" cy="23" r="16" fill="#a86a44"/>
  <path d="M34 22Q34 6 50 6Q66 6 66 22Q56 20 50 14Q44 20 34 22Z" fill="#2f2433"/>
  <circle cx="44" cy="25" r="1.8" fill="#3b3247" stroke="none"/>
  <circle cx="56" cy="25" r="1.8" fill="#3b3247" stroke="none"/>
  <path d="M45 31Q50 35 55 31" fill="none"/>
</svg>
