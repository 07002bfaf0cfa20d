.timeline { --label-width: 4.3rem; --note-width: 5.2rem; position: relative; padding-block: 2.5rem 2.3rem }
.ruling { position: absolute; inset: 1.4rem var(--note-width) 1.3rem var(--label-width); border-block: 1px solid var(--rule) }
.tick, .wedding-day { position: absolute; inset-block: 0; border-left: 1px dotted var(--rule); font-size: 0.78rem }
.tick span, .wedding-day span { position: absolute; translate: -50% 0; white-space: nowrap }
.tick span { top: 100%; color: var(--faded-ink) }
.wedding-day { z-index: 2; border-left: 2px solid var(--red); color: var(--red) }
.wedding-day span { bottom: 100%; font-size: 0.85rem; font-style: italic }

.track {
  display: grid;
  grid-template-columns: var(--label-width) minmax(0, 1fr) var(--note-width);
  align-items: center;
  font-size: var(--track-font-size, 0.92rem);
  line-height: 1;
}

.lane { position: relative; height: var(--lane-height, 2.8rem) }
.track-label { font-style: italic }
.track-note { text-align: right }
.gap { color: var(--red); font-weight: 700 }

/* A band is taller than its lane, so that each pace overlaps the next. */
.band { position: absolute; inset-block: -9% }
.cutting { z-index: 1; inset-block: 0; background: #9a342626; pointer-events: none }

@media (prefers-reduced-motion: no-preference) {
  .band, .tick, .wedding-day { transition: left 0.3s, width 0.3s }
}

@media (max-width: 520px) {
  .timeline { --label-width: 3.3rem; --note-width: 3.7rem; --track-font-size: 0.78rem }
  .tick { font-size: 0.62rem }
}
