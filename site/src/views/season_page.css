a { color: var(--green); font-weight: 700; overflow-wrap: anywhere }
small { color: var(--faded-ink); font-style: italic }
.centered { justify-content: center }
