<svg xmlns="http://www.w3.org/2000/svg" viewBox="0 0 100 100" stroke="#3b3247" stroke-width="2" stroke-linecap="round" stroke-linejoin="round">
  <path d="M50 4V16M50 84V96M4 50H16M84 50H96M17 17L26 26M74 74L83 83M17 83L26 74M74 26L83 17" fill="none" stroke="#f0a21b" stroke-width="6"/>
  <circle cx="50" cy="50" r="25" fill="#ffd23f"/>
</svg>
