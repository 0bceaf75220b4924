<svg xmlns="http://www.w3.org/2000/svg" viewBox="0 0 32 32">
  <rect width="32" height="32" rx="7" fill="#10233f"/>
  <rect x="4" y="11" width="24" height="10" rx="3" fill="#a5dfcf"/>
  <rect x="13" y="11" width="8" height="10" fill="#e5533f"/>
</svg>
