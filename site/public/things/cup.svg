<svg xmlns="http://www.w3.org/2000/svg" viewBox="0 0 100 100" stroke="#3b3247" stroke-width="2" stroke-linecap="round" stroke-linejoin="round">
  <path d="M70 46Q92 44 91 62Q90 80 68 80" fill="none" stroke-width="10"/>
  <path d="M70 46Q92 44 91 62Q90 80 68 80" fill="none" stroke="#3fb3b0" stroke-width="6"/>
  <path d="M12 30H74V84Q74 98 60 98H26Q12 98 12 84Z" fill="#3fb3b0"/>
  <path d="M13 44H73" fill="none" stroke="#fff" stroke-width="4" stroke-linecap="butt"/>
</svg>
