<svg xmlns="http://www.w3.org/2000/svg" viewBox="-8 -8 16 16">
  <circle r="7" fill="#ffe14d" stroke="#2b2622" stroke-width="1.5"/>
  <path d="M0-7A7 7 0 0 1 7 0H-7A7 7 0 0 0 0 7Z" fill="#2b2622"/>
</svg>
