<svg xmlns="http://www.w3.org/2000/svg" viewBox="0 0 32 32"><rect width="32" height="32" rx="7" fill="#0e2f52"/><path d="M15 5v16H7zM17 8l8 13h-8zM6 23h20l-3 4H9z" fill="#fff"/></svg>
