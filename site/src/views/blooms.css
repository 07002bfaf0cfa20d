.bloom {
  border: 1px solid color-mix(in srgb, currentColor 45%, #4a3b2a);
  border-radius: 0.25rem 1.5rem;
  background:
    radial-gradient(circle, #4a3b2a26 1px, transparent 1.5px) 0 0 / 8px 8px,
    color-mix(in srgb, currentColor 70%, transparent);
  mix-blend-mode: multiply;
}

.frosted {
  border: 1px dashed #7d93a8;
  border-radius: 0.25rem 1.5rem;
  background: repeating-linear-gradient(135deg, #7d93a866 0 1px, transparent 1px 6px);
}

.source {
  position: relative;
  z-index: 3;
  width: fit-content;
  margin-block: 0.5rem 0.4rem;
  padding-right: 0.3rem;
  background: var(--paper-light);
  color: var(--green);
  font-size: var(--track-font-size, 0.92rem);
  line-height: 1.2;
}
