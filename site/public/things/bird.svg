<svg xmlns="http://www.w3.org/2000/svg" viewBox="0 0 100 100" stroke="#3b3247" stroke-width="2" stroke-linecap="round" stroke-linejoin="round">
  <path d="M44 82V97H51M58 82V97H65" fill="none"/>
  <path d="M82 32L97 39L82 45Z" fill="#ffc93c"/>
  <path d="M4 42L26 50Q46 50 48 34Q52 18 68 19Q86 22 84 44Q84 84 48 84Q16 82 4 42Z" fill="#4aa8e8"/>
  <path d="M28 58Q46 54 60 56Q56 76 28 58Z" fill="#2d7fc1"/>
  <circle cx="71" cy="34" r="2.6" fill="#3b3247" stroke="none"/>
</svg>
