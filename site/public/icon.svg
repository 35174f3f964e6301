<svg xmlns="http://www.w3.org/2000/svg" viewBox="0 0 32 32">
  <rect width="18" height="19" rx="3" fill="#6fb5a4"/>
  <rect x="20" width="12" height="12" rx="3" fill="#f0cf6b"/>
  <rect y="21" width="18" height="11" rx="3" fill="#f29a54"/>
  <rect x="20" y="14" width="12" height="18" rx="3" fill="#b82a42"/>
</svg>
