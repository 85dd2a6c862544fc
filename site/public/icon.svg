<svg xmlns="http://www.w3.org/2000/svg" viewBox="0 0 32 32" fill="none" stroke-width="4" stroke-linecap="round">
  <path d="M8 14c12 0 8-9 21-9" stroke="#cf4127"/>
  <path d="M8 18c12 0 8 9 21 9" stroke="#2465c7"/>
  <circle cx="8" cy="16" r="5.5" fill="#fff1c2" stroke="#17724c" stroke-width="3"/>
</svg>
