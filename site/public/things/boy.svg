<svg xmlns="http://www.w3.org/2000/svg" viewBox="0 0 100 100" stroke="#3b3247" stroke-width="2" stroke-linecap="round" stroke-linejoin="round">
  <path d="M43 72V94" fill="none" stroke-width="11"/>
  <path d="M43 72V94" fill="none" stroke="#4169b2" stroke-width="7"/>
  <path d="M57 72V94" fill="none" stroke-width="11"/>
  <path d="M57 72V94" fill="none" stroke="#4169b2" stroke-width="7"/>
  <path d="M38 46L28 66" fill="none" stroke-width="9"/>
  <path d="M38 46L28 66" fill="none" stroke="#f6c9a0" stroke-width="5"/>
  <path d="M62 46L72 66" fill="none" stroke-width="9"/>
  <path d="M62 46L72 66" fill="none" stroke="#f6c9a0" stroke-width="5"/>
  <rect x="36" y="40" width="28" height="33" rx="6" fill="#3fb37f"/>
  <circle cx="50" cy="23" r="16" fill="#f6c9a0"/>
  <path d="M34 22Q32 5 50 5Q68 5 66 22Q62 14 52 15Q40 14 34 22Z" fill="#b5651d"/>
  <circle cx="44" cy="25" r="1.8" fill="#3b3247" stroke="none"/>
  <circle cx="56" cy="25" r="1.8" fill="#3b3247" stroke="none"/>
  <path d="M45 31Q50 35 55 31" fill="none"/>
</svg>
