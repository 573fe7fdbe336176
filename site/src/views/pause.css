.briefing {
  position: absolute;
  bottom: 1rem;
  left: 50%;
  translate: -50% 0;
  width: min(39rem, 100% - 1.5rem);
  padding: 0.9rem 1.4rem;
  pointer-events: none;
}

/* In a narrower window it would lie over the buttons. */
@media (max-width: 1080px) {
  .briefing { bottom: 3.9rem }
}

@media (max-width: 900px) {
  .briefing { bottom: 3.6rem; padding: 0.6rem 1rem; font-size: 0.92rem }
}

.handover { width: max-content; max-width: calc(100% - 1.5rem) }
.handover p { margin: 0 }

h2 { font-size: 1.35rem }
ul { margin: 0.5rem 0; padding: 0; list-style: none }
li { margin: 0.2rem 0 }
.red { color: var(--vermilion) }
.blue { color: var(--indigo) }
.cue { margin: 0; font-style: italic; color: var(--soft-ink) }
.row { display: grid; grid-template-columns: 1fr 1fr; margin-top: 1rem }

/* On a small screen the advice scrolls, and the buttons stay in view. */
.menu[open] { display: flex; flex-direction: column }
.menu ul { margin: 0; overflow-y: auto }
.menu button { padding-inline: 0.25rem; white-space: normal }

@media (max-width: 374px), (max-height: 480px) {
  .menu { padding: 0.6rem 0.75rem }
  .menu h2 { margin: 0 }
  .menu button { font-size: 0.95rem }
  .row { margin-top: 0.5rem }
}

/* This one leaves the chart and the gauges in view. The 700 is `upright_width` in mirror.stet. */
@media (max-width: 700px) and (orientation: portrait) {
  .handover { bottom: 8.5rem }
}

@media (max-height: 480px) and (orientation: landscape) {
  .handover { bottom: 0.5rem; left: calc(50% - 1.5rem); padding-inline: 0.5rem }
}
