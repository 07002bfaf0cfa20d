.cover {
  --bouquet-size: min(21rem, 38vh);
  display: grid;
  justify-items: center;
  gap: 1.1rem;
  max-width: 50rem;
  margin-inline: auto;
  padding: clamp(1.5rem, 4vw, 2.75rem);
  border: 4px double var(--green);
  text-align: center;
}

h1 { font-size: clamp(2.3rem, 5vw, 3.7rem); line-height: 1.05 }
h1 i { color: var(--red); font-size: 0.7em }
.lead { max-width: 34rem; font-size: 1.15rem; text-wrap: balance }
.row { justify-content: center }
