<svg xmlns="http://www.w3.org/2000/svg" viewBox="0 0 32 32">
  <circle cx="16" cy="16" r="14" fill="none" stroke="#24282e" stroke-width="4" stroke-dasharray="5 2.33"/>
  <circle cx="16" cy="16" r="13" fill="#24282e"/>
  <circle cx="16" cy="16" r="7" fill="#6db4ff"/>
  <circle cx="16" cy="16" r="2.5" fill="#24282e"/>
</svg>
