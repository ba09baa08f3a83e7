<svg xmlns="http://www.w3.org/2000/svg" viewBox="0 0 32 32"><rect width="32" height="32" rx="7" fill="#10303d"/><path d="M16 6v21M7 11h18M11 11l5 6 5-6" fill="none" stroke="#ffc247" stroke-width="2.5" stroke-linecap="round"/></svg>
