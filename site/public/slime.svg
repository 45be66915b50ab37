<svg xmlns="http://www.w3.org/2000/svg" viewBox="-23 -38 50 50">
  <path d="M-20 0Q-23-25-3-26 12-26 16-11 18-5 25 0z" fill="#8fe06a" stroke="#2f6b35" stroke-width="2"/>
  <path d="M-13-16v4m9-4v4" stroke="#17301c" stroke-width="4" stroke-linecap="round"/>
</svg>
