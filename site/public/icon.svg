<svg xmlns="http://www.w3.org/2000/svg" viewBox="0 0 64 64">
  <rect width="64" height="64" rx="14" fill="#0f766e"/>
  <text x="32" y="40" fill="#fff" font-family="sans-serif" font-size="36" font-weight="700" text-anchor="middle">sh</text>
  <rect x="13" y="47" width="38" height="6" rx="3" fill="#ffd769"/>
</svg>
