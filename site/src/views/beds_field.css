form { display: grid; gap: 0.8rem }

fieldset {
  display: grid;
  grid-template-columns: 5.5rem minmax(0, 1fr) auto;
  gap: 0.4rem 0.6rem;
  margin: 0;
  padding: 0 0 0.9rem;
  border: 0;
  border-bottom: 1px solid var(--rule);
}

input { width: 100%; min-width: 0; font-size: 1rem }
label { grid-template-columns: minmax(0, 1fr); gap: 0.1rem; color: var(--faded-ink); font-size: 0.85rem; font-weight: 400 }
.bed-name, .free-from { grid-column: span 2 }
.row { justify-content: space-between }
