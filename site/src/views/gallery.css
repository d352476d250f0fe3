.gallery { display: grid; grid-template-columns: repeat(3, 1fr); gap: 4px; }
button { padding-inline: 0.2rem; }
