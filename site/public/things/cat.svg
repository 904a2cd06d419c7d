<svg xmlns="http://www.w3.org/2000/svg" viewBox="0 0 100 100" stroke="#3b3247" stroke-width="2" stroke-linecap="round" stroke-linejoin="round">
  <path d="M32 91Q9 90 13 62" fill="none" stroke-width="11"/>
  <path d="M32 91Q9 90 13 62" fill="none" stroke="#f5a142" stroke-width="7"/>
  <path d="M28 98Q22 58 50 46H70Q82 70 76 98Z" fill="#f5a142"/>
  <path d="M56 98V78M66 98V78" fill="none"/>
  <path d="M31 72L40 74M29 82L39 83" fill="none" stroke="#c46d14" stroke-width="3"/>
  <path d="M40 30L40 5L55 16Q62 14 69 16L84 5L84 30Q88 54 62 54Q36 54 40 30Z" fill="#f5a142"/>
  <circle cx="55" cy="32" r="2.6" fill="#3b3247" stroke="none"/>
  <circle cx="73" cy="32" r="2.6" fill="#3b3247" stroke="none"/>
  <path d="M61 39H67L64 43Z" fill="#e66a7a"/>
  <path d="M58 46Q62 48 64 43Q66 48 70 46M78 39L93 36M78 44L93 46M49 39L33 36M49 44L33 46" fill="none" stroke-width="1.5"/>
</svg>
