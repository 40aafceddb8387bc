<svg xmlns="http://www.w3.org/2000/svg" viewBox="0 0 40 40" stroke="#26324b" stroke-width="2" stroke-linejoin="round"><path d="M3 19 25 6q11 3 12 13v14H3z" fill="#f2c14e"/><path d="M3 19h34" fill="none"/><g fill="#d99a2b" stroke="none"><circle cx="12" cy="26" r="3"/><circle cx="27" cy="27" r="2.4"/></g></svg>
