.mirror {
  position: absolute;
  inset: 0;
  display: grid;
  grid-template: auto minmax(9rem, 1fr) auto auto / minmax(0, 1fr);
  gap: 2vh;
  padding: 4vh 1rem; /* The 1rem is `side_margin` in mirror.stet. */
  overflow-y: auto;
  color: var(--paper);
  background: radial-gradient(#2c3044, #15161f);
  text-align: center;
  animation: appear 0.8s;
}

@keyframes appear { from { opacity: 0 } }

h1 { font-size: clamp(1.6rem, 6vmin, 3rem); color: inherit }
p { margin: 0.3rem 0 0; font-style: italic }
.painting { position: relative; min-height: 0 }
.painting :global(.zoomable-frame) { background: none; border: 0 }
.row, ul { justify-content: center }
.primary { background: var(--vermilion); border-color: var(--vermilion) }

ul { display: flex; flex-wrap: wrap; gap: 0 1.5rem; margin: 0.4rem 0 0; padding: 0; list-style: none }
li { margin: 0 }

li::before {
  content: "";
  display: inline-block;
  width: 1.4rem;
  height: 0.55rem;
  margin-right: 0.4rem;
  border-radius: 100% 0;
  background: #9a9a9f;
}

.role-driving::before { background: #e0553a }
.role-braking::before { background: #5b92d8 }

/* An upright phone. In mirror.stet, 700 is `upright_width`, and `upright_share` has to fit in 36vh. */
@media (max-width: 700px) and (orientation: portrait) {
  .mirror { grid-template-rows: auto minmax(36vh, 1fr) auto auto; gap: 1.2vh; padding-block: 2vh }
  h1 { font-size: clamp(1.4rem, min(6vmin, 4vh), 3rem) }
  .legend { font-size: 0.9rem }
}

/* In a low window the words give way, so that the scroll is never pushed out of view. */
@media (max-height: 560px) and (orientation: landscape) {
  .mirror { grid-template-rows: minmax(0, auto) minmax(25vh, 1fr) minmax(0, auto) auto; gap: 1.5vh; padding-block: 2vh; font-size: 0.85rem }
  header, .legend { overflow-y: auto }
  h1 { font-size: 1.25rem; line-height: 1.35 }
  h1, p, ul { margin: 0 }
  ul { column-gap: 0.75rem }
  .row { gap: 0.3rem }
  .row button { padding-inline: 0.4rem; font-size: inherit }
}
