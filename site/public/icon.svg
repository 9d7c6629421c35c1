<svg xmlns="http://www.w3.org/2000/svg" viewBox="0 0 32 32">
  <rect width="32" height="32" rx="7" fill="#27408b"/>
  <rect x="11" y="5" width="10" height="22" rx="2" fill="#f3c64f"/>
  <g fill="#fff" stroke="#27408b" stroke-width="1.5">
    <circle cx="7.5" cy="16" r="3.6"/><circle cx="16" cy="16" r="3.6"/><circle cx="24.5" cy="16" r="3.6"/>
  </g>
</svg>
