.portrait { --sprig-size: 3.6rem; display: flex; align-items: center; gap: 0.9rem; margin-block: -0.6rem 0.6rem }
.portrait p { font-size: 1.08rem; font-style: italic }
.pull { margin-top: 1rem; padding: 0.9rem 0.4rem 0; border-top: 1px solid var(--rule) }
.pull label { font-size: 1.02rem }
.pull p { margin-top: 0.3rem; color: var(--faded-ink); font-size: 0.9rem; font-style: italic; line-height: 1.35 }
