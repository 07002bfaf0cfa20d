.sprig { width: var(--sprig-size, 1.5rem); height: auto; flex: none }
.bouquet { display: block; width: 100%; max-width: var(--bouquet-size, 20rem); height: auto; margin-inline: auto }
.blossom { stroke: #4a3b2a; stroke-width: 0.6; stroke-linejoin: round }
.stem { fill: none; stroke: #62804f; stroke-width: 1.5; stroke-linecap: round }
.leaf { fill: #86a06b; stroke: #4c6540; stroke-width: 0.6 }
.eye { fill: #86602a }
.ribbon { fill: none; stroke: var(--red); stroke-width: 3.5; stroke-linecap: round; stroke-linejoin: round }
.named { display: inline-flex; align-items: center; gap: 0.5rem; vertical-align: middle }
