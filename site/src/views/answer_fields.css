form { display: flex; flex-flow: row wrap; align-items: center; gap: 0.6rem }
input, select { flex: 1; width: auto; min-width: 0 }
input[type=range], .field-error { flex: 1 0 100% }
.amount { flex: none; width: 5.5rem; text-align: right }
.unit { flex: 1 }
.choice { min-width: 5.5rem }
.choice[aria-pressed=true] { background: var(--green); color: var(--paper-light) }
