<svg xmlns="http://www.w3.org/2000/svg" viewBox="0 0 32 32">
  <rect width="32" height="32" rx="7" fill="#1f4035"/>
  <path d="M8 6h16v9H8zM14.5 15h3v14h-3z" fill="#f0c75e" transform="rotate(40 16 16)"/>
</svg>
