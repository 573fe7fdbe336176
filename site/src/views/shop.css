.shop {
  position: absolute;
  top: 50%;
  left: clamp(1rem, 5vw, 8rem);
  translate: 0 -50%;
  width: min(28rem, 46vw);
  max-height: calc(100% - 1.5rem);
  overflow-y: auto;
  padding: 1.75rem 2rem 1.25rem;
}

h1 { font-size: clamp(1.9rem, 4vw, 3.3rem); line-height: 1; letter-spacing: -0.02em }
h1 span { display: block; font-style: italic; font-weight: 400; color: var(--vermilion) }
h2 { font-size: 0.85rem; letter-spacing: 0.18em; text-transform: uppercase }
p { margin: 1rem 0 1.4rem }
ul { margin: 0.4rem 0 0; padding: 0; list-style: none }
li { margin: 0; border-top: 1px solid var(--pale-ink) }

button {
  display: grid;
  grid-template-columns: 1fr auto;
  gap: 0 0.75rem;
  width: 100%;
  padding: 0.5rem;
  text-align: start;
  cursor: pointer;
}

.to-album { border-top: 3px double var(--soft-ink); border-radius: 0 }
button::after { content: "→"; grid-area: 1 / 3 / 3; align-self: center; color: var(--vermilion) }
button:hover { background: rgb(208 56 32 / 0.09) }
strong { font-size: 1.15rem }
small { grid-area: 2 / 1; font-style: italic; font-size: 0.92rem; color: var(--soft-ink) }

.seal {
  grid-area: 1 / 2 / 3;
  align-self: center;
  padding: 0.45rem 0.35rem;
  border-radius: 4px;
  rotate: -5deg;
  color: var(--paper);
  background: var(--vermilion);
  font-size: 0.85rem;
  font-weight: 700;
}

@media (max-height: 760px) {
  .shop { padding-block: 1rem 0.4rem }
  p { margin: 0.7rem 0 1rem }
}

@media (orientation: portrait) {
  .shop { inset: auto 0.75rem 0.75rem; translate: none; width: auto; max-height: 58%; padding: 1rem }
  h1 span { display: inline }
  h1 { font-size: clamp(1.5rem, 7vw, 3rem) }
  p { margin: 0.6rem 0 0.9rem }
}

@media (max-width: 600px), (max-height: 660px) {
  ul { display: grid; grid-template-columns: 1fr 1fr }
  button { grid-template-columns: auto 1fr; gap: 0 0.3rem }
  button { min-height: 3rem; align-content: center; padding: 0.25rem }
  strong { align-self: center; font-size: 1rem }
  .seal { grid-row: 1; justify-self: start; padding: 0.2rem }
  small, button::after { display: none }
}
