.verdict { position: absolute; bottom: 50%; left: 50%; translate: -50% 50%; width: min(22rem, 100% - 1.5rem) }
section { display: grid; gap: 0.6rem; padding: 0.8rem 1.2rem; text-align: center }
p { margin: 0 }
