.stack { --gap: 0.5rem }
.wish { flex: 1; margin-inline-start: 0.3rem }
.stack > .primary { margin-inline-start: auto }

.gallery {
  --sprig-size: 2.1rem;
  display: grid;
  grid-template-columns: repeat(auto-fill, minmax(4.8rem, 1fr));
  gap: 0.2rem;
}

.gallery h2 { grid-column: 1 / -1 }

.gallery button {
  display: flex;
  flex-direction: column;
  align-items: center;
  justify-content: start;
  gap: 0.1rem;
  padding: 0 0.15rem 0.35rem;
  border: 1px solid transparent;
  font-size: 0.8rem;
  line-height: 1.05;
  text-align: center;
  overflow-wrap: anywhere;
}

.gallery button:hover { background: var(--paper-dark) }
.gallery button[aria-pressed=true] { border-color: var(--green); background: #e3e8cc }
