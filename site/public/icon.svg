<svg xmlns="http://www.w3.org/2000/svg" viewBox="0 0 32 32">
  <rect width="32" height="32" rx="7" fill="#1d6a55"/>
  <path d="M7 10h18M7 16h7m5 0h6M7 22h12" stroke="#fffefb" stroke-width="3" stroke-linecap="round"/>
</svg>
