<svg xmlns="http://www.w3.org/2000/svg" viewBox="0 0 32 32"><rect width="32" height="32" rx="7" fill="#25305c"/><path d="M2 7Q16 19 30 7M2 24L16 13L30 24M8 19Q16 27 24 19" fill="none" stroke="#f6f3e8" stroke-width="1.5"/><circle cx="16" cy="14" r="4" fill="#d9772f"/></svg>
