<svg xmlns="http://www.w3.org/2000/svg" viewBox="-7 -7 14 14"><rect x="-7" y="-7" width="14" height="14" rx="3" fill="#22385a"/><path d="M-5-5-2.5-2.5h5L5-5v5L0 5-5 0z" fill="#e0412f"/><path d="M-1.25-1.25v5L-3.75 1.25zM1.25-1.25v5l2.5-2.5z" fill="#fbf7ee"/></svg>
