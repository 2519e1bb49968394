<svg xmlns="http://www.w3.org/2000/svg" viewBox="0 0 32 32">
  <path d="M16 0L32 16L16 32L0 16Z" fill="#ffd166"/>
  <path d="M13 12V9h6v3" fill="none" stroke="#482616" stroke-width="2"/>
  <rect x="8" y="12" width="16" height="10" rx="2" fill="#6d3d23"/>
</svg>
