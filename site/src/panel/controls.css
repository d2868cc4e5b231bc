.laser { display: grid; grid-template-columns: auto minmax(0, 1fr); align-items: center; gap: 1rem; margin-top: 0.4rem; }
#play { min-width: 4rem; }

/* A phone would take two quick taps for a zoom, and not for two slides. */
.slides { --gap: 0.4rem; touch-action: manipulation; }
#slides { flex: auto; }
