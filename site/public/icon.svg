<svg xmlns="http://www.w3.org/2000/svg" viewBox="-95 -95 190 190">
  <rect x="-95" y="-95" width="190" height="190" rx="36" fill="#742615"/>
  <g transform="rotate(-45)" fill="#fffaf0">
    <path d="M -25 -25 L 25 25 A 35.4 35.4 0 1 0 25 -25 L -25 25 A 35.4 35.4 0 1 1 -25 -25 Z" fill="none" stroke="#fffaf0" stroke-width="14"/>
    <circle cx="-50" r="11"/>
    <circle cx="50" r="11"/>
  </g>
</svg>
