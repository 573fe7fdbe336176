@import "stet/look";

@palette { color: #b8321c; gray: warm; buttons: ink }

:root {
  --ink: #161418;
  --soft-ink: #57514c;
  --pale-ink: rgb(22 20 24 / 0.18);
  --paper: #f1e9d7;
  --vermilion: #bb301a;
  --indigo: #225ca4;
  --gold: #e8a430;
  --font-sans: "Iowan Old Style", "Palatino Linotype", Palatino, Georgia, "Liberation Serif", serif;
  --font-heading: var(--font-sans);
  --font-size: 1.06rem;
  --radius: 2px;
}

main {
  position: fixed;
  inset: 0;
  overflow: hidden;
  outline: none;
  color: var(--ink);
  background: var(--paper) url(/paper.svg);
  line-height: 1.35;
}

#stage { display: block; width: 100%; height: 100%; touch-action: none; user-select: none }

/* A hanging scroll, with a rod along its top and its bottom. */
.sheet {
  border: solid var(--ink);
  border-width: 4px 0 7px;
  border-radius: 2px;
  background: #f9f4e7 url(/paper.svg);
  box-shadow: 0 6px 28px rgb(22 20 24 / 0.25);
}

/* These leave alone the button in Stet's own notice, which has pale letters on a dark ground. */
:where(.row, .painting) button:not(.plain, .primary) { border: 1px solid var(--ink); background: #f9f4e7 }
:where(.row, .painting) button:not(.plain, .primary):hover { background: #eadfc4 }

/* A seal's tooltip lies over the next customer, who can still be chosen through it. */
.floating-panel:has([role="tooltip"]) { pointer-events: none }

.retouched { padding: 0 0.35em; border-radius: 3px; color: var(--paper); background: var(--vermilion); font-style: normal }
