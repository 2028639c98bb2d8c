<svg xmlns="http://www.w3.org/2000/svg" viewBox="0 0 32 32"><rect width="32" height="32" rx="6" fill="#f3e2b8"/><path d="M7 6l9 21 9-21M8 14h16" fill="none" stroke="#a23a1b" stroke-width="3.5" stroke-linecap="round" stroke-linejoin="round"/></svg>
