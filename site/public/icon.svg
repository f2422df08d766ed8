<svg xmlns="http://www.w3.org/2000/svg" viewBox="0 0 32 32">
  <rect width="32" height="32" rx="6" fill="#171512"/>
  <path d="M7 9h18M7 23h12" stroke="#767065" stroke-width="3" stroke-linecap="round"/>
  <path d="M8 16h16" stroke="#f5c518" stroke-width="5" stroke-linecap="round"/>
</svg>
