<svg xmlns="http://www.w3.org/2000/svg" viewBox="0 0 32 32">
  <rect width="32" height="32" rx="5" fill="#544d52"/>
  <path d="M0 8h13l2 6H0zM17 19h15v6H19z" fill="#ffc21a"/>
  <path d="M10.5 0l11 32" stroke="#f6efdf" stroke-width="2"/>
</svg>
