@import "stet/look";

@palette { color: #58c4ff; gray: cool }

:root { --font-heading: "Iowan Old Style", "Palatino Linotype", Palatino, Georgia, serif; }
body { margin: 0; background: #03050b; }

main { position: fixed; inset: 0; display: grid; grid-template: "panel picture" 100% / 22rem minmax(0, 1fr); }
canvas { grid-area: picture; width: 100%; height: 100%; touch-action: none; }
canvas:focus-visible { outline-offset: -3px; }
main > [role=alert] { grid-area: picture; place-self: center; }

/* The contents scroll above the footer and not under it, so it can't cover a control. */
aside { grid-area: panel; display: flex; flex-direction: column; background: #080c16; border-right: 1px solid #182036; }
.contents { flex: auto; --gap: 0.6rem; padding: 1rem 1.5rem var(--gap); overflow-y: auto; scroll-padding-block: var(--gap); }
.contents > * { flex: none; }
.contents > [role=tabpanel] { --gap: 0.65rem; }
aside p { color: var(--muted-foreground); }
aside footer { padding: 0.6rem 1.5rem; border-top: 1px solid #182036; }
h1 { font-size: 1.55rem; font-weight: 400; }

/* Its height is fixed, so that new advice doesn't move a slider from under the pointer. */
#advice { display: grid; align-items: center; min-height: 2lh; padding-left: 0.7rem; border-left: 2px solid #8a6b2c; color: #ffd479; }

.figures { display: grid; grid-template-columns: 3fr 2fr 2fr; margin: 0; }
.figures dt { font-size: 0.75rem; color: var(--muted-foreground); }
.figures dd { margin: 0; font-size: 1.3rem; font-variant-numeric: tabular-nums; white-space: nowrap; }

/* A finger gets larger words and buttons. On a tablet, the panel widens so that their rows don't
   wrap, and its explanations and gaps make up the height. */
@media (pointer: coarse) and (orientation: landscape) and (min-width: 64rem) {
  main { grid-template-columns: 24rem minmax(0, 1fr); }
  .contents { --gap: 0.45rem; padding-top: 0.6rem; }
  .contents > [role=tabpanel] { --gap: 0.5rem; }
  [role=tabpanel] p { font-size: 0.875rem; }
  aside footer { padding-block: 0.25rem; }
}

@media (orientation: portrait) {
  main { grid-template: "picture" min(100vw, 58%) "panel" minmax(0, 1fr) / 100%; }
  aside { padding: 1rem max(1rem, 50vw - 15rem); overflow-y: auto; border-right: 0; }
  .contents { --gap: 0.7rem; padding: 0 0 var(--gap); overflow: visible; }
  aside footer { padding: 0; border-top: 0; }
  h1 { font-size: 1.2rem; }
}
