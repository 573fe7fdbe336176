.timeline { position: relative; height: clamp(2.75rem, 10vh, 5rem); cursor: ew-resize; touch-action: none }
svg { display: block; width: 100%; height: 100%; max-width: none; overflow: visible }
i { position: absolute; top: -2px; bottom: -2px; width: 3px; translate: -50%; background: var(--gold); outline: 1px solid var(--ink) }

.spin { --mark: var(--ink) }
.safe { --mark: rgb(108 150 110 / 0.35) }
.cracking { --mark: rgb(208 56 32 / 0.3) }
rect { fill: var(--mark) }
polyline { fill: none; stroke: var(--mark) }
polyline, line { stroke-width: 1.5px; vector-effect: non-scaling-stroke }

.caption { display: flex; gap: 0.7rem; margin-bottom: 0.2rem; font-size: 0.8rem; white-space: nowrap }
.now { margin-right: auto; font-variant-numeric: tabular-nums }
span::before { content: ""; display: inline-block; width: 0.8em; height: 0.7em; margin-right: 0.3em; background: var(--mark) }
.spin::before { height: 2px; vertical-align: middle }
.cut::before { width: 2px; background: var(--vermilion); box-shadow: -4px 0 var(--indigo) }
