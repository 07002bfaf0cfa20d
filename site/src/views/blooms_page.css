.year { --lane-height: 1rem; --track-font-size: 0.78rem; --sprig-size: 1.3rem }
h2 { position: relative; display: flex; align-items: center; gap: 0.45rem; margin-block: 0.35rem 0.1rem; font-size: 1.05rem; break-after: avoid }
h2 a { color: inherit; text-decoration-color: var(--rule) }
small { color: var(--faded-ink); font-size: 0.85rem; font-style: italic }
.year :global(.lull) { position: relative; z-index: 3; margin-block: 0.3rem; background: var(--paper-light); font-size: 0.85rem }
