<svg xmlns="http://www.w3.org/2000/svg" viewBox="0 0 32 32">
  <rect x="2" y="5" width="28" height="23" rx="2" fill="#d9a566" stroke="#7d5530" stroke-width="1.5"/>
  <path d="M12.5 4.2h7V17l-1.75-1.5L16 17l-1.75-1.5L12.5 17z" fill="#c9372c"/>
  <path d="M20 21h7v4h-7z" fill="#fffaf0"/>
</svg>
