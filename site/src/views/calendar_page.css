.months { columns: 19rem 2; column-gap: 3rem; column-rule: 1px solid var(--rule) }
.month { padding-bottom: 1.3rem; break-inside: avoid }
h2 { font-size: 1.6rem; line-height: 1.1; break-after: avoid }
small { color: var(--faded-ink); font-size: 0.78rem }
.saying { padding-bottom: 0.25rem; border-bottom: 1px solid var(--ink); color: var(--faded-ink); font-size: 0.9rem; font-style: italic; break-after: avoid }

.chore {
  display: flex;
  align-items: center;
  gap: 0.7rem;
  padding-block: 0.3rem;
  border-bottom: 1px dotted var(--rule);
  line-height: 1.2;
  break-inside: avoid;
}

.day { display: flex; flex: none; align-items: baseline; justify-content: space-between; width: 3rem; font-size: 1.25rem }
.rubric { font-size: 0.68rem; letter-spacing: 0.12em }
.detail { display: block; color: var(--faded-ink); font-size: 0.9rem }
.red-letter { color: var(--red); font-size: 1.4rem; font-style: italic; text-align: center }
