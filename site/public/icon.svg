<svg xmlns="http://www.w3.org/2000/svg" viewBox="0 0 32 32"><rect width="32" height="32" rx="7" fill="#dcecf7"/><path d="M7 7h10l2 7h8v7H7z" fill="#d1402a"/><path d="M9.5 9.5h5.6l1.2 4.5H9.5z" fill="#dcecf7"/><rect x="4" y="20" width="24" height="7" rx="3.5" fill="#17293d"/></svg>
