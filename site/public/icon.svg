<svg xmlns="http://www.w3.org/2000/svg" viewBox="0 0 32 32">
  <rect width="32" height="32" rx="6" fill="#22b5d3"/>
  <g fill="#f2fcff">
    <rect x="2" y="9" width="10" height="10" rx="2"/>
    <rect x="20" y="9" width="10" height="10" rx="2"/>
    <rect x="2" y="20" width="10" height="10" rx="2"/>
    <rect x="20" y="20" width="10" height="10" rx="2"/>
  </g>
</svg>
