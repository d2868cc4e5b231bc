.gallery { display: grid; grid-template-columns: repeat(6, 1fr); gap: 0.4rem; }
.thumbnail { height: auto; min-width: 0; padding: 0.15rem; background: #0e1424; border: 1px solid #1b2440; color: #9fb0d6; }
.thumbnail:hover { border-color: #8a6b2c; }
.thumbnail[aria-pressed=true] { color: #ffd479; border-color: #8a6b2c; }
svg { width: 100%; max-width: 3.9rem; height: auto; fill: currentColor; }
