<svg xmlns="http://www.w3.org/2000/svg" viewBox="0 0 32 32"><path d="M16 2.5 30 12.7 24.6 29H7.4L2 12.7Z" fill="#f7b731" stroke="#7c3504" stroke-width="3" stroke-linejoin="round"/></svg>
