.edits { display: flex; flex-wrap: wrap; gap: 0.25rem; }
.edits button { flex: auto; padding-inline: 0.2rem; }

/* The frames wrap and don't scroll, so the current one is in view whenever the strip is. */
#strip { display: grid; grid-template-columns: repeat(6, minmax(0, 1fr)); gap: 0.25rem; padding: 0.25rem; border-block: 3px dotted #2a3658; background: #03050b; }
#strip.long { grid-template-columns: repeat(8, minmax(0, 1fr)); gap: 0.15rem; }
.offer { grid-column: 1 / -1; padding: 0.4rem; }
