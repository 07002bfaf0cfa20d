.invitation { --bouquet-size: 15rem; display: grid; justify-items: center; gap: 0.2rem; padding-block: 1.5rem; outline: 1px solid var(--rule); outline-offset: -7px; text-align: center }
.couple { font-size: 1.9rem; font-style: italic; line-height: 1.15; overflow-wrap: anywhere }

.summer {
  display: grid;
  place-items: center;
  border: 1px solid #62804f;
  border-radius: 0.25rem 1.5rem;
  background: #9db67c88;
  mix-blend-mode: multiply;
}

.summer::after { content: attr(aria-label); font-size: 0.85rem; white-space: nowrap }
