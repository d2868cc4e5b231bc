.laser { display: grid; grid-template-columns: auto minmax(0, 1fr); align-items: center; gap: 1rem; margin-top: 0.4rem; }
#play { min-width: 4rem; }
