<svg xmlns="http://www.w3.org/2000/svg" viewBox="0 0 32 32">
  <rect width="32" height="32" rx="6" fill="#fbf6e9"/>
  <path d="M4 4h12v12H4zM16 16h12v12H16z" fill="#232b45"/>
  <path d="M16 4h12v12H16z" fill="#f6c453"/>
  <circle cx="16" cy="16" r="6" fill="#b93a26" stroke="#fbf6e9" stroke-width="2"/>
</svg>
