<svg xmlns="http://www.w3.org/2000/svg" viewBox="0 0 32 32"><rect width="32" height="32" rx="7" fill="#0d6b6b"/><path d="M7 18a9 9 0 0 1 18 0z" fill="#f39a4b"/><path d="M4 23q3-3 6 0t6 0 6 0 6 0" fill="none" stroke="#fffcf3" stroke-width="2" stroke-linecap="round"/></svg>
