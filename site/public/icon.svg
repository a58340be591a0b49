<svg xmlns="http://www.w3.org/2000/svg" viewBox="0 0 32 32">
  <rect width="32" height="32" rx="7" fill="#1f6f5c"/>
  <path d="M5 9h14v13H5zM20 13h4l3 4v5h-7z" fill="#fff"/>
  <path d="M10 23h0M23 23h0" stroke="#12382f" stroke-width="6" stroke-linecap="round"/>
</svg>
