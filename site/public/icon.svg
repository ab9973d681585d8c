<svg xmlns="http://www.w3.org/2000/svg" viewBox="0 0 32 32">
  <rect width="32" height="32" rx="7" fill="#153b31"/>
  <g fill="#edc477">
    <circle cx="9" cy="9" r="3"/>
    <circle cx="16" cy="16" r="3"/>
    <circle cx="23" cy="23" r="3"/>
  </g>
</svg>
