.book-leaf { display: grid; grid-template-columns: minmax(0, 1fr); gap: 1.5rem; max-width: 70rem; margin-inline: auto }
header { padding-bottom: 0.8rem; border-bottom: 4px double var(--ink); text-align: center }
h1 { outline: none; scroll-margin-top: 12rem; font-size: clamp(2rem, 4vw, 2.7rem); line-height: 1.15; overflow-wrap: anywhere }
footer { display: flex; flex-wrap: wrap; gap: 0.5rem; padding-top: 1rem; border-top: 1px solid var(--rule) }
footer:not(:has(a)) { display: none }
#next-page { margin-inline-start: auto; white-space: normal }
