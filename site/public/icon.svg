<svg xmlns="http://www.w3.org/2000/svg" viewBox="0 0 32 32">
  <rect width="32" height="32" rx="7" fill="#8f1626"/>
  <circle cx="16" cy="9" r="4.5" fill="#ffd84d"/>
  <circle cx="8.5" cy="22" r="4.5" fill="#fbf1da"/>
  <circle cx="23.5" cy="22" r="4.5" fill="#5fd4f0"/>
</svg>
