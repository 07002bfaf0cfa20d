a { color: var(--green); font-weight: 700 }
small { color: var(--faded-ink); font-style: italic }
.centered { justify-content: center }
