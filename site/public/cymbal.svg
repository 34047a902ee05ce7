<svg xmlns="http://www.w3.org/2000/svg" viewBox="0 0 32 32">
  <circle cx="16" cy="16" r="15" fill="#e0b057"/>
  <g fill="none" stroke="#8a5a14">
    <circle cx="16" cy="16" r="11" opacity="0.5"/>
    <circle cx="16" cy="16" r="5"/>
    <path d="M27 6 L22 9 L23 12 L20 13" stroke="#2b1c08" stroke-width="2"/>
  </g>
  <circle cx="16" cy="16" r="1.5" fill="#2b1c08"/>
</svg>
