<svg xmlns="http://www.w3.org/2000/svg" viewBox="0 0 32 32">
  <rect x="4" y="1" width="24" height="30" rx="3" fill="#6d1a33"/>
  <g fill="none" stroke="#e9c87d" stroke-width="1.5" stroke-linecap="round">
    <circle cx="16" cy="13" r="6.5"/>
    <ellipse cx="16" cy="13" rx="2.6" ry="6.5"/>
    <path d="M9.5 13h13M11 25h10"/>
  </g>
</svg>
