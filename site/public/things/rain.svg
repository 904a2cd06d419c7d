<svg xmlns="http://www.w3.org/2000/svg" viewBox="0 0 100 100" stroke="#3b3247" stroke-width="2" stroke-linecap="round" stroke-linejoin="round">
  <path d="M30 70L24 88M52 70L46 88M74 70L68 88" fill="none" stroke="#3b97e3" stroke-width="5"/>
  <path d="M24 60Q5 60 5 44Q6 29 23 29Q28 9 50 10Q70 11 74 28Q95 27 95 45Q94 60 76 60Z" fill="#d5dde8"/>
</svg>
