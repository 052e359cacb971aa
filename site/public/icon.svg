<svg xmlns="http://www.w3.org/2000/svg" viewBox="0 0 32 32">
  <rect width="32" height="32" rx="6" fill="#efe5cd"/>
  <path d="M8 24L24 8" stroke="#8f2522" stroke-width="7" stroke-linecap="round"/>
  <path d="M8 8l16 16" stroke="#c23a36" stroke-width="7" stroke-linecap="round"/>
</svg>
