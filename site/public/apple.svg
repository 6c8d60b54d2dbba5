<svg xmlns="http://www.w3.org/2000/svg" viewBox="0 0 32 32">
  <path d="M16 9C7 4 1 10 3 19S11 33 16 30C21 33 27 28 29 19S25 4 16 9Z" fill="#c4262b"/>
  <path d="M3 13Q15 20 29 17M4 21Q14 27 27 25" fill="none" stroke="#fbf3df" stroke-width="1.5"/>
  <path d="M16 8Q17 0 26 1Q25 8 16 8Z" fill="#4b7636"/>
</svg>
