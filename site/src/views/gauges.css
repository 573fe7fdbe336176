.overlay {
  position: absolute;
  inset: clamp(0.5rem, 1.5vw, 1.25rem);
  display: grid;
  grid-template: auto 1fr / 1fr auto;
  gap: 0.5rem;
  pointer-events: none;
  user-select: none;
}

canvas {
  aspect-ratio: 1;
  border: 3px solid var(--ink);
  border-radius: 50%;
  background: #f9f4e7;
  box-shadow: 0 0 0 3px var(--paper), 0 4px 18px rgb(22 20 24 / 0.3);
}

/* The barber flies up and down the middle of the window, so everything keeps clear of that. */
.customer { display: flex; align-items: start; gap: 0.75rem; max-width: calc(50vw - 4.5rem) }
.customer canvas { flex: none; width: clamp(4.5rem, 18vmin, 10rem) }
.chart { align-self: end; width: clamp(7.5rem, 26vmin, 14rem) }
.chart.waiting { visibility: hidden }
.buttons { place-self: end; pointer-events: auto }
.fold { touch-action: none }

.customer p {
  max-width: 16rem;
  margin: 0.5rem 0 0;
  padding: 0.5rem 0.9rem;
  border: 1.5px solid var(--ink);
  border-radius: 1rem 1rem 1rem 0;
  background: #f9f4e7;
  font-style: italic;
}

dl { display: grid; grid-template-columns: 1fr; gap: 0.5rem; width: 14rem; margin: 0; padding: 0.6rem 0.9rem 0.8rem }
.gauge { position: relative; font-size: 0.95rem; font-variant-numeric: tabular-nums }
dt { position: absolute; margin: 0; font-weight: 700; font-size: inherit; color: inherit }
dd { margin: 0; text-align: end }
.urgent { color: var(--vermilion) }

.track { position: relative; display: block; height: 6px; margin-top: 3px; background: var(--pale-ink) }
i { position: absolute; top: 0; bottom: 0 }
.bar { left: 0; background: currentColor }
[data-name="Blade"] .bar { background: linear-gradient(90deg, var(--gold), var(--vermilion) 12rem) }
.sun { top: -4px; bottom: -4px; width: 14px; translate: -50%; border-radius: 50%; background: var(--gold) }
.limits { inset: 0; background: linear-gradient(90deg, var(--vermilion) 30%, transparent 0 70%, var(--vermilion) 0) }
.needle { top: -4px; bottom: -4px; width: 5px; translate: -50%; background: var(--ink); transition: left 0.15s }

.replaying { grid-template: auto 1fr auto / 1fr auto }
.reel { grid-column: 1 / 3; padding: 0.3rem 0.9rem; pointer-events: auto }

@media (max-width: 700px) {
  .customer { font-size: 0.95rem }
}

/* An upright phone, whose 700 is `upright_width` in mirror.stet. */
@media (max-width: 700px) and (orientation: portrait) {
  .overlay { grid-template: auto 1fr auto / 1fr auto }
  dl { grid-area: 1 / 1 / 2 / 3; grid-template-columns: 1fr 1fr; gap: 0.4rem 1rem; width: auto }
  .customer { grid-area: 2 / 1 / 3 / 3; align-self: end; max-width: none }
  .customer.waiting { align-self: start }
  .gauge { font-size: 0.85rem }
  .replaying { grid-template: auto 1fr auto auto / 1fr auto; gap: 0.3rem }
  .replaying .chart { grid-area: 2 / 1; align-self: start; width: 5.5rem }
  .replaying .buttons { grid-area: 3 / 1 / 4 / 3 }
}

/* In a low window, the timeline goes beside the buttons. */
@media (max-height: 480px) and (orientation: landscape) {
  .replaying { grid-template: 1fr auto / minmax(0, 1fr) 14rem }
  .replaying .customer, .replaying .chart { grid-area: 1 / 1 }
  .replaying .chart { width: 5.5rem }
  .replaying dl { grid-area: 1 / 2; align-self: start }
  .replaying .buttons { grid-area: 2 / 2; justify-content: end }
  .reel { grid-area: 2 / 1; align-self: end }
}
