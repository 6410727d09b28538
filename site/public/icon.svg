<svg xmlns="http://www.w3.org/2000/svg" viewBox="0 0 32 32">
  <rect width="32" height="32" rx="7" fill="#171c24"/>
  <path d="M14 9h11M7 16h11M18 23h7" fill="none" stroke="#5cc8ff" stroke-width="4.5" stroke-linecap="round"/>
</svg>
