.spread { display: grid; grid-template-columns: minmax(0, 5fr) minmax(0, 7fr); align-items: start; gap: 1.5rem 2.5rem }
.facing { display: grid; grid-template-columns: minmax(0, 1fr); gap: 1.2rem }

@media (max-width: 1100px) { .spread { grid-template-columns: minmax(0, 1fr) } }
