<svg xmlns="http://www.w3.org/2000/svg" viewBox="0 0 32 32">
  <rect width="32" height="32" rx="6" fill="#17332c"/>
  <path d="M6 21a10 10 0 0 1 9-10V9h-2V7h6v2h-2v2a10 10 0 0 1 9 10zM4 23h24v3H4z" fill="#e6bf6a"/>
</svg>
