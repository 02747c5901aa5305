<svg xmlns="http://www.w3.org/2000/svg" viewBox="0 0 32 32">
  <rect width="32" height="32" rx="7" fill="#7b2d4e"/>
  <path d="M4 28v-5h8v-5h8v-5h8v15z" fill="#e9c9a0"/>
  <g fill="#fff"><circle cx="8" cy="18" r="3"/><circle cx="16" cy="13" r="3"/><circle cx="24" cy="8" r="3"/></g>
</svg>
