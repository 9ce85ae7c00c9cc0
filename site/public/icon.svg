<svg xmlns="http://www.w3.org/2000/svg" viewBox="0 0 32 32"><path fill="#f7b955" d="M16 2C12 9 6 14 6 20a10 10 0 0 0 20 0c0-6-6-11-10-18z"/><path fill="#58c2f5" d="M6.05 21a10 10 0 0 0 19.9 0z"/></svg>
