<svg xmlns="http://www.w3.org/2000/svg" viewBox="0 0 32 32"><rect width="32" height="32" rx="7" fill="#0f2c4f"/><circle cx="16" cy="16" r="11" fill="#ffc94a"/><path d="M12 11v5M20 11v5M16 21v1" stroke="#0f2c4f" stroke-width="3" stroke-linecap="round"/></svg>
