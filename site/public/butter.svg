<svg xmlns="http://www.w3.org/2000/svg" viewBox="-18 -27 36 36" stroke="#33261c" stroke-width="1.6" stroke-linejoin="round">
  <path fill="#fffdf6" d="M-16-4h32l-4 4h-24z"/>
  <path fill="#ffd84f" d="M-11-4v-9l5-5h17v9l-4 5z"/>
  <path fill="none" d="M-11-13h18v9m0-9l4-5"/>
</svg>
