.album { width: min(56rem, 100% - 1.5rem); max-width: none; padding: 1rem }
header { justify-content: space-between; margin: 0 }
h2 { margin: 0; font-size: 1.35rem }
p { margin: 0.75rem 0 0; font-style: italic; color: var(--soft-ink) }

ol {
  display: grid;
  grid-template-columns: repeat(auto-fill, minmax(min(15rem, 100%), 1fr));
  gap: 0 1rem;
  margin: 0.75rem 0 0;
  padding: 0;
  list-style: none;
}

li { display: grid; margin: 0; border-top: 1px solid var(--pale-ink) }
li p { margin: auto; padding: 1.5rem 0 }
li button { display: grid; grid-template-columns: minmax(0, 1fr); align-content: start; gap: 0.1rem; padding: 0.6rem 0.4rem; text-align: start; cursor: pointer }
li button:hover { background: rgb(208 56 32 / 0.09) }
img { width: 100%; height: 4rem; object-fit: contain; object-position: left }
.retouched { font-size: 0.85rem }
small { font-style: italic; color: var(--soft-ink) }
