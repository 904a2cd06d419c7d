<svg xmlns="http://www.w3.org/2000/svg" viewBox="0 0 100 100" stroke="#3b3247" stroke-width="2" stroke-linecap="round" stroke-linejoin="round">
  <path d="M16 58Q6 50 8 38" fill="none" stroke-width="10"/>
  <path d="M16 58Q6 50 8 38" fill="none" stroke="#b98454" stroke-width="6"/>
  <path d="M14 64Q14 52 28 52H70V98H59V80H30L26 98H14Z" fill="#b98454"/>
  <path d="M54 38Q54 20 70 20Q82 20 85 33L95 36Q98 52 82 54L68 58Q54 54 54 38Z" fill="#b98454"/>
  <path d="M62 22Q46 22 48 48Q62 52 66 30Z" fill="#7a4f2a"/>
  <circle cx="76" cy="34" r="2.2" fill="#3b3247" stroke="none"/>
  <circle cx="94" cy="38" r="3.5" fill="#3b3247" stroke="none"/>
  <path d="M80 47Q85 49 89 47" fill="none"/>
</svg>
