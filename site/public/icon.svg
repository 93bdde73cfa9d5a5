<svg xmlns="http://www.w3.org/2000/svg" viewBox="0 0 32 32">
  <rect width="32" height="32" rx="7" fill="#272c5a"/>
  <path d="M10 29c20-5 14-7 5-9s-5-5 2-7" fill="none" stroke="#fbe9bf" stroke-width="3" stroke-linecap="round"/>
  <path d="M13 11V7l5-4 5 4v4z" fill="#ffd56b"/>
</svg>
