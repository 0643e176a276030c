<svg xmlns="http://www.w3.org/2000/svg" viewBox="0 0 32 32" fill="#b4561f">
  <ellipse cx="16" cy="22" rx="8" ry="6.5"/>
  <circle cx="5" cy="14" r="3.5"/>
  <circle cx="11.5" cy="8" r="4"/>
  <circle cx="20.5" cy="8" r="4"/>
  <circle cx="27" cy="14" r="3.5"/>
</svg>
